part of progress

// A replay that takes the solution's boxes passes through the solution's bays.
proof fn same_boxes_same_bay(puzzle: Puzzle, replay: Replay, turns: Int) {
  require replay.follows(puzzle.clues) and 0 <= turns <= replay.turns()
  require every turn in 0..turns { replay.order[turn] == puzzle.solution.order[turn] }
  claim replay.bays[turns] == puzzle.solution.bays[turns]
  decreases turns

  if turns > 0 { same_boxes_same_bay(puzzle, replay, turns - 1) }
}

// A puzzle labels a box just once, and the player can't give it a second number.
pub proof fn box_has_one_number(puzzle: Puzzle, sheet: Sheet, turn: Int, box: BoxId) {
  require sheet.labels == puzzle.clues.labels and sheet.numbering.get(turn) == some(some(box))
  claim puzzle.solution.order.count_of(box) == 1
  claim every other, answer in sheet.numbering { (answer == box) == (other == turn) }

  order = puzzle.solution.order
  prove every other, left in order {
    if left == box and order[turn] == box { other == turn }
  } by {
    if other != turn { count_of_repeated(order, min(other, turn), max(other, turn)) }
  }
}

// The replay of a numbering passes through the bays of any that takes some of its first boxes.
proof fn goes_as_far(clues: Clues, numbering: Numbering, whole: Replay, start: Replay, turns: Int) {
  require whole.follows(clues) and start.follows(clues) and 0 <= turns <= start.turns()
  require numbering.size == clues.log.size
  require every turn, box in whole.order { numbering[turn] == box }
  require every turn, box in start.order { numbering[turn] == box }
  require if numbering.get(whole.turns()) is some(some(next))
      and clues.step(whole.last_bay(), whole.turns(), next) returns after {
    after is none
  }

  claim turns <= whole.turns() and whole.bays[turns] == start.bays[turns]
  decreases turns

  if turns > 0 { goes_as_far(clues, numbering, whole, start, turns - 1) }
}

// A claim can't call a method that edits.
fn pencilled(take sheet: Sheet, box: BoxId, turn: Int) -> Sheet {
  sheet.toggle_note(box, turn)
  sheet
}
