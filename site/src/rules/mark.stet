// What a press of a number does, with each tool.
import ./bay { BoxId }
import ./replay { Replay }
import ./sheet { Sheet }

pub type Tool = ink | pencil | chalk

// One turn's number on one box.
pub data Mark { tool: Tool, box: BoxId, turn: Int }

pub fn Mark.is_allowed_on(self, sheet: Sheet) -> Bool {
  if @tool == :chalk { sheet.takes_chalk(@box, @turn) } else { sheet.is_open(@box, @turn) }
}

pub fn Mark.shows_on(self, sheet: Sheet) -> Bool {
  match @tool {
    :ink => sheet.turn_of(@box) == @turn
    :chalk => sheet.chalked_turn_of(@box) == @turn
    :pencil => not sheet.has_number(@box) and sheet.notes[@box].has(@turn)
  }
}

// `give_next` puts the mark on, unless its box is ashore.
pub type Aim = put_on | take_off | give_next

// A press gets its aim from the sheet that the player saw, and is carried out on the newest. Those
// differ if another tab has just saved.
pub data Press { mark: Mark, aim: Aim }

// A number in the tally puts its mark on, or takes it off if it's showing.
pub fn Press.in_tally(mark: Mark, seen: Sheet) -> Press {
  Press { mark, aim: if mark.shows_on(seen) { :take_off } else { :put_on } }
}

// The sheet as the press leaves it, or none if the mark is refused.
pub fn Press.carried_out(self, sheet: Sheet, replay: Replay) -> Sheet? {
  // The pencil writes no ink, and chalk changes no ink or notes.
  claim if result is some(after) and @mark.tool == :pencil {
    every turn, box in after.numbering { box is none or sheet.numbering[turn] == box }
  }

  claim if result is some(after) and @mark.tool == :chalk {
    after.numbering == sheet.numbering and after.notes == sheet.notes
  }

  Mark { tool, box, turn } = @mark
  if @aim == :give_next and replay.order.has(box) { return sheet }
  if not @mark.is_allowed_on(sheet) { return none }

  // If another tab has done the same already, doing it again would take it back.
  should_show = @aim != :take_off
  if @mark.shows_on(sheet) == should_show { return sheet }
  var marked = sheet
  match tool {
    :pencil => marked.toggle_note(box, turn)
    :ink | :chalk if not should_show => marked.rub_out(box)
    :ink => marked.write_in_ink(box, turn)
    :chalk => marked.write_in_chalk(box, turn)
  }

  marked
}

// Whether a box can have the next number, which is the one at which the crane has stopped. Enter, a
// double click and the radio's button all go by this.
pub type NextNumber =
  | ready(Mark)
  | already_pencilled(Mark)
  | meets_label(Mark)
  | meets_ink(Mark)
  | nothing_to_give

pub fn NextNumber.of(sheet: Sheet, replay: Replay, tool: Tool, picked: BoxId?) -> NextNumber {
  box = picked else return :nothing_to_give
  mark = Mark { tool, box, turn: replay.turns() }
  if mark.turn == sheet.labels.size { return :nothing_to_give }
  if not sheet.is_open(box, mark.turn) { return :meets_label(mark) }
  if replay.order.has(box) { return :nothing_to_give }
  if not mark.is_allowed_on(sheet) { return :meets_ink(mark) }
  if not mark.shows_on(sheet) { return :ready(mark) }

  // In ink or chalk, this is the number that has jammed the crane.
  if tool == :pencil { :already_pencilled(mark) } else { :nothing_to_give }
}
