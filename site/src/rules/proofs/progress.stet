part of progress

// A replay that takes the solution's boxes passes through the solution's bays.
proof fn same_boxes_same_bay(puzzle: Puzzle, replay: Replay, turns: Int) {
  require replay.follows(puzzle.clues) and 0 <= turns <= replay.turns()
  require every turn in 0..turns { replay.order[turn] == puzzle.solution.order[turn] }
  claim replay.bays[turns] == puzzle.solution.bays[turns]
  decreases turns

  if turns > 0 { same_boxes_same_bay(puzzle, replay, turns - 1) }
}

// A puzzle labels a box just once, and the player can't give it a second number.
pub proof fn box_has_one_number(puzzle: Puzzle, sheet: Sheet, turn: Int, box: BoxId) {
  require sheet.labels == puzzle.clues.labels and sheet.numbering.get(turn) == some(some(box))
  claim puzzle.solution.order.count_of(box) == 1
  claim every other, answer in sheet.numbering { (answer == box) == (other == turn) }

  order = puzzle.solution.order
  prove every other, left in order {
    if left == box and order[turn] == box { other == turn }
  } by {
    if other != turn { count_of_repeated(order, min(other, turn), max(other, turn)) }
  }
}
