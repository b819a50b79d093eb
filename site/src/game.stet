// The state of one job while it's being played.
import extra/undo
import widgets/toasts

import ./rules/bay { BoxId }
import ./rules/deal { deal }
import ./rules/progress { Progress }
import ./rules/sheet { Sheet }
import ./rules/ship { Ship }
import ./words { letter }

pub helper game(chosen: Ship, number: Int) {
  live puzzle = deal(chosen, number)
  var history = undo.History<Sheet>.new()

  pub var sheet = Sheet(@puzzle.clues.labels)
  pub var picked: BoxId? = none
  pub var is_pencil = false

  pub live ship = chosen
  pub live clues = @puzzle.clues
  live progress = Progress.of(@puzzle, @sheet.numbering)
  pub live replay = @progress.replay
  pub live standing = @progress.standing
  pub live can_undo = @history.can_undo()
  pub live can_redo = @history.can_redo()

  // The picked box, if it could be given the number at which the crane has stopped.
  pub live next_to_unload: BoxId? = {
    turn = @replay.turns()
    if @picked is some(box)
        and not @replay.order.has(box)
        and @sheet.is_open(box, turn)
        and @sheet.turn_of(box) != turn {
      box
    } else {
      none
    }
  }

  pub fn pick(box: BoxId?) { @picked = box }

  pub fn use_pencil(is_on: Bool) { @is_pencil = is_on }

  // Writes or pencils this turn's number on the picked box. If it can't be written, this picks the
  // box that has it.
  pub fn press_number(turn: Int) {
    if @picked is some(box) and @sheet.is_open(box, turn) {
      mark(box, turn)
    } else if @sheet.numbering[turn] is some(holder) {
      @picked = holder
    } else if @picked is some(box) {
      toasts.show("Box {letter(box)} still has its label. Pick one that has lost it.")
    } else {
      toasts.show("Pick a box first, and then its number.")
    }
  }

  fn mark(box: BoxId, turn: Int) {
    var next = copy @sheet
    if @is_pencil {
      next.toggle_note(box, turn)
    } else if next.turn_of(box) == turn {
      next.erase(box)
    } else {
      next.write(box, turn)
    }

    change_to(next)
  }

  pub fn unload_picked() {
    box = @next_to_unload else return
    var next = copy @sheet
    next.write(box, @replay.turns())
    change_to(next)
  }

  pub fn erase() {
    box = @picked else return
    var next = copy @sheet
    next.erase(box)
    change_to(next)
  }

  pub fn clear() { change_to(Sheet(@clues.labels)) }

  pub fn undo() { @history.undo(edit @sheet) }

  pub fn redo() { @history.redo(edit @sheet) }

  fn change_to(next: Sheet) {
    if next == @sheet { return }
    @history.record(@sheet)
    @sheet = next
  }
}
