// The clipboard, with the starting stacks and the tools for writing on them.
import icons { Icon }

import ../game { game }
import ./container { Stacks, bay_width, box_height }

pub view Plan(play: game) {
  start = play.clues.start
  width = bay_width(start.stacks.size)
  height = F64(start.stacks[0].size) * box_height

  <section id="plan" class="paper" aria-labelledby="plan-title">
    <header>
      <h2 id="plan-title">"Stowage plan"</h2>
      <p>"The bay before the first lift"</p>
    </header>
    <svg
      viewBox="-14 {-height - 6.0} {width + 28.0} {height + 20.0}"
      role="group"
      aria-label="Starting stacks"
    >
      <path class="hold" d="M-9 {-height}V7H{width + 9.0}V{-height}"/>
      <Stacks play={play} bay={start} takes_focus={true}/>
    </svg>
    <p>"Boxes in the way go to the shortest other stack. Ties go left."</p>
  </section>
}

pub view Tools(play: game) {
  <div id="tools">
    <div class="segmented" role="group" aria-label="Write with">
      <button aria-pressed={not play.is_pencil} on.click={play.use_pencil(false)}>
        <Icon name={icons.pen_tool}/>"Ink"
      </button>
      <button aria-pressed={play.is_pencil} on.click={play.use_pencil(true)}>
        <Icon name={icons.pencil}/>"Pencil"
      </button>
    </div>
    <div class="edits">
      <Tool label="Rub out" disabled={play.picked is none} on.click={play.erase()}>
        <Icon name={icons.eraser}/>
      </Tool>
      <Tool label="Undo" disabled={not play.can_undo} on.click={play.undo()}>
        <Icon name={icons.undo_2}/>
      </Tool>
      <Tool label="Redo" disabled={not play.can_redo} on.click={play.redo()}>
        <Icon name={icons.redo_2}/>
      </Tool>
      <Tool label="Clear the sheet" disabled={play.sheet.is_blank()} on.click={play.clear()}>
        <Icon name={icons.trash_2}/>
      </Tool>
    </div>
  </div>
}

pub view Tool(label: Str, children: view(), ...button) {
  <button class="ghost icon" aria-label={label} data-tip={label} ...>children()</button>
}
