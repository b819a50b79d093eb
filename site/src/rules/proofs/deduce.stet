part of deduce

// There's no first turn on which another solution could part from a settled one.
proof fn agree_before(clues: Clues, solution: Replay, other: Replay, foresight: u8, turns: Int) {
  require solves(solution, clues) and solves(other, clues) and 0 <= turns <= clues.log.size
  require every turn in 0..clues.log.size { is_settled(clues, solution, turn, foresight) }
  claim other.bays[turns] == solution.bays[turns]
  claim every turn in 0..turns { other.order[turn] == solution.order[turn] }
  decreases turns

  if turns > 0 {
    last = turns - 1
    agree_before(clues, solution, other, foresight, last)
  }
}
