// How the player's numbers are doing.
import ./bay { BoxId }
import ./clues { Clues, Numbering }
import ./puzzle { Puzzle, has_one_answer }
import ./replay { Replay }
import ./sheet { Sheet }

part proofs/progress

// Why the crane stopped. At a dead end, no box could take the next number. At a mismatch, the box
// that has it is under the wrong count of blockers.
pub type Standing = finished | waiting | dead_end | mismatch(BoxId)

pub fn Standing.is_jam(self) -> Bool {
  claim result == (self != :finished and self != :waiting)

  self is :dead_end | :mismatch(_)
}

pub data Progress { replay: Replay, standing: Standing }

spec fn has_no_mistake(puzzle: Puzzle, numbering: Numbering) -> Bool {
  every turn, box in puzzle.solution.order {
    numbering.get(turn) is some(none) or numbering.get(turn) == some(some(box))
  }
}

spec fn is_reason_for_stop(
  standing: Standing,
  replay: Replay,
  clues: Clues,
  numbering: Numbering,
) -> Bool {
  (turn, bay) = (replay.turns(), replay.last_bay())
  if turn >= clues.log.size { return standing == :finished }

  is_missing = numbering.get(turn) is some(none)
  match standing {
    :finished => false
    :waiting => is_missing and any box: BoxId { clues.step(bay, turn, box) is not none }
    :dead_end => is_missing and every box: BoxId { clues.step(bay, turn, box) is none }
    :mismatch(box) => numbering.get(turn) == some(some(box)) and clues.step(bay, turn, box) is none
  }
}

// This goes by the clues alone, and never looks at the solution.
pub fn Progress.of(puzzle: Puzzle, numbering: Numbering) -> Progress {
  require numbering.size == puzzle.clues.log.size

  // This is the replay that the page draws, so all that `Replay.of` claims has to hold of it.
  claim result.replay == Replay.of(puzzle.clues, numbering)
  claim result.replay.follows(puzzle.clues)
  claim every turn, box in result.replay.order { numbering[turn] == box }

  // The driver gives the true reason for stopping where that replay does.
  claim is_reason_for_stop(result.standing, result.replay, puzzle.clues, numbering)

  // The job is finished when the numbers are the original ones, and only then.
  claim (result.standing == :finished)
    == every turn, box in puzzle.solution.order { numbering[turn] == box }

  // A player who has made no mistake is never told that the crane is stuck.
  claim if has_no_mistake(puzzle, numbering) { not result.standing.is_jam() }

  // A player who has written every number is never left waiting to hear whether they're right.
  claim if not numbering.has(none) { result.standing == :finished or result.standing.is_jam() }

  // At a dead end, or a label that doesn't tally, the driver is right to blame an earlier number.
  claim if result.standing == :dead_end
      or result.standing is :mismatch(box)
        and puzzle.clues.labels.get(result.replay.turns()) == some(some(box)) {
    any turn, left in result.replay.order { left != puzzle.solution.order[turn] }
  }

  replay = Replay.of(puzzle.clues, numbering)
  turn = replay.turns()
  prove if turn == puzzle.size() { replay.order == puzzle.solution.order } by {
    has_one_answer(puzzle, replay)
  }

  // If the boxes so far are the right ones, the solution's next box fits, so there's no dead end.
  prove if every earlier in 0..turn { replay.order[earlier] == puzzle.solution.order[earlier] } {
    replay.last_bay() == puzzle.solution.bays[turn]
  } by {
    same_boxes_same_bay(puzzle, replay, turn)
  }

  standing: Standing = if turn == puzzle.size() {
    :finished
  } else if numbering[turn] is some(box) {
    :mismatch(box)
  } else if puzzle.clues.choices(replay.last_bay(), turn).is_empty() {
    :dead_end
  } else {
    :waiting
  }

  Progress { replay, standing }
}

// When the driver says that a box doesn't tally, it's aboard, and under a count that isn't the
// log's. No sheet can stop the crane by naming a box twice, or against its label.
pub proof fn mismatch_is_a_miscount(puzzle: Puzzle, sheet: Sheet) {
  require sheet.labels == puzzle.clues.labels
  claim if Progress.of(puzzle, sheet.numbering) returns progress
      and progress.standing is :mismatch(box) {
    progress.replay.last_bay().blockers(box) is some(found)
      and found != puzzle.clues.log[progress.replay.turns()]
  }

  if Progress.of(puzzle, sheet.numbering) returns progress and progress.standing is :mismatch(box) {
    (replay, turn) = (progress.replay, progress.replay.turns())
    box_has_one_number(puzzle, sheet, turn, box)
    prove replay.order.count_of(box) == 0
  }
}

// Pencilling takes a box's ink off, and that never jams a crane that wasn't jammed.
pub proof fn pencilling_never_jams(puzzle: Puzzle, sheet: Sheet, box: BoxId, turn: Int) {
  require sheet.labels == puzzle.clues.labels
  claim if Progress.of(puzzle, sheet.numbering) returns before
      and pencilled(sheet, box, turn) returns marked
      and Progress.of(puzzle, marked.numbering) returns after {
    before.standing.is_jam() or not after.standing.is_jam()
  }

  if Progress.of(puzzle, sheet.numbering) returns before
      and pencilled(sheet, box, turn) returns marked
      and Progress.of(puzzle, marked.numbering) returns after {
    prove every at, left in marked.numbering { left is none or sheet.numbering[at] == left }
    goes_as_far(puzzle.clues, sheet.numbering, before.replay, after.replay, after.replay.turns())
  }
}
