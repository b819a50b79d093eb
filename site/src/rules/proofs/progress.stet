part of progress

// A replay that takes the solution's boxes passes through the solution's bays.
proof fn same_boxes_same_bay(puzzle: Puzzle, replay: Replay, turns: Int) {
  require replay.follows(puzzle.clues) and 0 <= turns <= replay.turns()
  require every turn in 0..turns { replay.order[turn] == puzzle.solution.order[turn] }
  claim replay.bays[turns] == puzzle.solution.bays[turns]
  decreases turns

  if turns > 0 { same_boxes_same_bay(puzzle, replay, turns - 1) }
}
