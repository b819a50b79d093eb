// Deduction as a person does it: suppose that a box goes next, and look a few turns ahead to see
// whether the crane gets stuck.
import ./bay { Bay, BoxId }
import ./clues { Clues }
import ./replay { Replay }

part proofs/deduce

// Whether this attempt has this bay at this turn, and fits the clues from there up to `until`. What
// it does on other turns doesn't matter.
pub spec fn gets_through(attempt: Replay, clues: Clues, bay: Bay, turn: Int, until: Int) -> Bool {
  0 <= turn
    and until <= min(clues.log.size, attempt.turns())
    and attempt.bays.get(turn) == bay
    and every at in turn..until {
      clues.step(attempt.bays[at], at, attempt.order[at]) == attempt.bays[at + 1]
    }
}

// Whether any other box than the solution's jams the crane on this turn, or in the `foresight`
// after.
spec fn can_be_deduced(clues: Clues, solution: Replay, turn: Int, foresight: u8) -> Bool {
  require 0 <= turn < clues.log.size and turn < solution.turns()

  until = min(turn + 1 + foresight, clues.log.size)
  every attempt: Replay {
    if gets_through(attempt, clues, solution.bays[turn], turn, until) {
      attempt.order[turn] == solution.order[turn]
    }
  }
}

// Whether some choice of boxes gets the crane from this turn through every turn before `until`.
pub fn can_reach(clues: Clues, bay: Bay, turn: Int, until: Int) -> Bool {
  require 0 <= turn and until <= clues.log.size
  claim if turn >= until { result }

  // Looking ahead never rules out a real solution.
  claim every replay: Replay {
    if solves(replay, clues) and replay.bays.get(turn) == bay { result }
  }

  // Nor does it go by what would happen at `until` or later.
  claim every attempt: Replay {
    if gets_through(attempt, clues, bay, turn, until) { result }
  }

  decreases max(until - turn, 0)

  if turn >= until { return true }
  candidates = bay.buried_under(clues.log[turn])
  for at, box in candidates {
    invariant every attempt: Replay {
      if gets_through(attempt, clues, bay, turn, until) {
        candidates[at..].has(attempt.order[turn])
      }
    }

    after = clues.step(bay, turn, box) else continue
    if can_reach(clues, after, turn + 1, until) { return true }
  }

  false
}

// Whether this box could go on this turn, and not get the crane stuck in the `foresight` after it.
pub fn is_plausible(clues: Clues, bay: Bay, turn: Int, box: BoxId, foresight: u8) -> Bool {
  require 0 <= turn < clues.log.size

  until = min(turn + 1 + foresight, clues.log.size)
  clues.step(bay, turn, box) is some(after) and can_reach(clues, after, turn + 1, until)
}

// Whether every box but the one that the replay took on this turn can be ruled out.
pub fn is_settled(clues: Clues, replay: Replay, turn: Int, foresight: u8) -> Bool {
  require 0 <= turn < clues.log.size and turn < replay.turns()
  claim terminates
  claim never panics except ["deep recursion"]
  claim if result { can_be_deduced(clues, replay, turn, foresight) }

  bay = replay.bays[turn]
  bay.buried_under(clues.log[turn]).all(box => {
    box == replay.order[turn] or not is_plausible(clues, bay, turn, box, foresight)
  })
}

pub spec fn solves(replay: Replay, clues: Clues) -> Bool {
  replay.follows(clues) and replay.turns() == clues.log.size
}

// If every turn of one solution is settled, there's no other solution.
pub proof fn settled_is_unique(clues: Clues, solution: Replay, other: Replay, foresight: u8) {
  require solves(solution, clues) and solves(other, clues)
  require every turn in 0..clues.log.size { is_settled(clues, solution, turn, foresight) }
  claim other.order == solution.order

  agree_before(clues, solution, other, foresight, clues.log.size)
}
