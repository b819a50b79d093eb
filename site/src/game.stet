// The state of one job while it's being played.
import extra/undo
import widgets/toasts

import ./rules/bay { BoxId }
import ./rules/puzzle { Puzzle }
import ./rules/sheet { Sheet }
import ./words { letter }

pub helper game(given: Puzzle) {
  var history = undo.History<Sheet>.new()

  pub var sheet = Sheet(given.clues.labels)
  pub var picked: BoxId? = none
  pub var is_pencil = false

  pub live clues = given.clues
  pub live can_undo = @history.can_undo()
  pub live can_redo = @history.can_redo()

  pub fn pick(box: BoxId?) { @picked = box }

  pub fn use_pencil(is_on: Bool) { @is_pencil = is_on }

  // Writes or pencils this turn's number on the picked box. If it can't be written, this picks the
  // box that has it.
  pub fn press_number(turn: Int) {
    if @picked is some(box) and @sheet.is_open(box, turn) {
      mark(box, turn)
    } else if @sheet.numbering[turn] is some(holder) {
      @picked = holder
    } else if @picked is some(box) {
      toasts.show("Box {letter(box)} still has its label. Pick one that has lost it.")
    } else {
      toasts.show("Pick a box first, and then its number.")
    }
  }

  fn mark(box: BoxId, turn: Int) {
    var next = copy @sheet
    if @is_pencil {
      next.toggle_note(box, turn)
    } else if next.turn_of(box) == turn {
      next.erase(box)
    } else {
      next.write(box, turn)
    }

    change_to(next)
  }

  pub fn erase() {
    box = @picked else return
    var next = copy @sheet
    next.erase(box)
    change_to(next)
  }

  pub fn clear() { change_to(Sheet(@clues.labels)) }

  pub fn undo() { @history.undo(edit @sheet) }

  pub fn redo() { @history.redo(edit @sheet) }

  fn change_to(next: Sheet) {
    if next == @sheet { return }
    @history.record(@sheet)
    @sheet = next
  }
}
