// The tools for writing on the sheet.
import icons { Icon }

import ../game { game }
import ../waiting_digit { TakeBackButton, waiting_digit }
import ./icon_button { IconButton }

pub view Tools(play: game, digit: waiting_digit) {
  <div id="tools">
    <div class="segmented" role="group" aria-label="Write with">
      <button aria-pressed={play.in_hand == :ink} on.click={play.take_up(:ink)}>
        <Icon name={icons.pen_tool}/>"Ink"
      </button>
      <button aria-pressed={play.in_hand == :pencil} on.click={play.take_up(:pencil)}>
        <Icon name={icons.pencil}/>"Pencil"
      </button>
      <button aria-pressed={play.in_hand == :chalk} on.click={play.take_up(:chalk)}>
        <Icon name={icons.line_squiggle}/>"Chalk"
      </button>
    </div>
    <div class="edits">
      <TakeBackButton
        digit={digit}
        label="Rub out"
        can_act={play.picked is not none}
        on.act={play.rub_out()}
      >
        <Icon name={icons.eraser}/>
      </TakeBackButton>
      <TakeBackButton
        digit={digit}
        label="Undo"
        can_act={play.work.can_undo}
        on.act={play.work.undo()}
      >
        <Icon name={icons.undo_2}/>
      </TakeBackButton>
      <IconButton label="Redo" disabled={not play.work.can_redo} on.click={play.work.redo()}>
        <Icon name={icons.redo_2}/>
      </IconButton>
      <IconButton label="Clear the sheet" disabled={play.sheet.is_blank()} on.click={play.clear()}>
        <Icon name={icons.trash_2}/>
      </IconButton>
    </div>
    <div class="endings" role="group" aria-label="End the dry run">
      <button disabled={not play.sheet.has_chalk()} on.click={play.wipe_chalk()}>
        "Wipe chalk"
      </button>
      <button
        class.primary={play.can_ink_in and play.standing == :finished}
        disabled={not play.can_ink_in}
        on.click={play.ink_in()}
      >
        "Ink it in"
      </button>
    </div>
  </div>
}
