// The tools for writing on the sheet.
import icons { Icon }

import ../game { game }

pub view Tools(play: game) {
  <div id="tools">
    <div class="segmented" role="group" aria-label="Write with">
      <button aria-pressed={not play.is_pencil} on.click={play.use_pencil(false)}>
        <Icon name={icons.pen_tool}/>"Ink"
      </button>
      <button aria-pressed={play.is_pencil} on.click={play.use_pencil(true)}>
        <Icon name={icons.pencil}/>"Pencil"
      </button>
    </div>
    <div class="edits">
      <Tool label="Rub out" disabled={play.picked is none} on.click={play.erase()}>
        <Icon name={icons.eraser}/>
      </Tool>
      <Tool label="Undo" disabled={not play.can_undo} on.click={play.undo()}>
        <Icon name={icons.undo_2}/>
      </Tool>
      <Tool label="Redo" disabled={not play.can_redo} on.click={play.redo()}>
        <Icon name={icons.redo_2}/>
      </Tool>
      <Tool label="Clear the sheet" disabled={play.sheet.is_blank()} on.click={play.clear()}>
        <Icon name={icons.trash_2}/>
      </Tool>
    </div>
  </div>
}

pub view Tool(label: Str, children: view(), ...button) {
  <button class="ghost icon" aria-label={label} data-tip={label} ...>children()</button>
}
