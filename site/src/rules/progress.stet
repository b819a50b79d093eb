// How the player's numbers are doing.
import ./bay { BoxId }
import ./clues { Numbering }
import ./puzzle { Puzzle, has_one_answer }
import ./replay { Replay }

part proofs/progress

// Why the crane stopped. At a dead end, no box could take the next number. At a mismatch, the box
// that has it is under the wrong count of blockers.
pub type Standing = finished | waiting | dead_end | mismatch(BoxId)

pub fn Standing.is_jam(self) -> Bool { self is :dead_end | :mismatch(_) }

pub data Progress { replay: Replay, standing: Standing }

spec fn has_no_mistake(puzzle: Puzzle, numbering: Numbering) -> Bool {
  every turn, box in puzzle.solution.order {
    numbering.get(turn) is some(none) or numbering.get(turn) == some(some(box))
  }
}

// This goes by the clues alone, and never looks at the solution.
pub fn Progress.of(puzzle: Puzzle, numbering: Numbering) -> Progress {
  require numbering.size == puzzle.clues.log.size

  // The job is finished when the numbers are the original ones, and only then.
  claim (result.standing == :finished)
    == every turn, box in puzzle.solution.order { numbering[turn] == box }

  // A player who has made no mistake is never told that the crane is stuck.
  claim if has_no_mistake(puzzle, numbering) { not result.standing.is_jam() }

  replay = Replay.of(puzzle.clues, numbering)
  turn = replay.turns()
  prove if turn == puzzle.size() { replay.order == puzzle.solution.order } by {
    has_one_answer(puzzle, replay)
  }

  prove if has_no_mistake(puzzle, numbering) {
    replay.last_bay() == puzzle.solution.bays[turn]
  } by {
    same_boxes_same_bay(puzzle, replay, turn)
  }

  standing: Standing = if turn == puzzle.size() {
    :finished
  } else if numbering[turn] is some(box) {
    :mismatch(box)
  } else if puzzle.clues.choices(replay.last_bay(), turn).is_empty() {
    :dead_end
  } else {
    :waiting
  }

  Progress { replay, standing }
}
