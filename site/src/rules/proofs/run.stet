part of run

// A numbering that has all of a replay's boxes takes the crane through the same bays.
proof fn keeps_up(clues: Clues, shorter: Replay, numbering: Numbering, longer: Replay, turns: Int) {
  require numbering.size == clues.log.size and shorter.follows(clues) and longer.follows(clues)
  require every turn, box in shorter.order { numbering[turn] == box }
  require every turn, box in longer.order { numbering[turn] == box }
  require if numbering.get(longer.turns()) is some(some(next)) {
    clues.step(longer.last_bay(), longer.turns(), next) is none
  }

  require 0 <= turns <= shorter.turns()
  claim turns <= longer.turns() and longer.bays[turns] == shorter.bays[turns]
  decreases turns

  if turns > 0 { keeps_up(clues, shorter, numbering, longer, turns - 1) }
}
