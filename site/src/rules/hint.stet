// Hints, which take the step that a careful player would take next, and say why.
import ./bay { BoxId }
import ./clues { Numbering }
import ./deduce { can_reach, gets_through, is_plausible, is_settled }
import ./puzzle { Puzzle }
import ./replay { Replay }

// A box that fits a turn's own clues, but after which no choice gets the crane past `jam_turn`.
pub data Rival { box: BoxId, jam_turn: Int }

pub type Hint = rub_out(box: BoxId, turn: Int) | write(box: BoxId, turn: Int, rivals: List<Rival>)

pub fn Hint.box(self) -> BoxId {
  match self {
    :rub_out(box, _) | :write(box, _, _) => box
  }
}

// Whether these are all the other boxes that fit this turn, and each jams by the turn that it
// names.
spec fn explains(others: [Rival], puzzle: Puzzle, turn: Int) -> Bool {
  require 0 <= turn < puzzle.clues.log.size

  bay = puzzle.solution.bays[turn]
  names_all = every box: BoxId {
    is_rival = box != puzzle.solution.order[turn] and puzzle.clues.step(bay, turn, box) is not none
    is_rival == others.any(other => other.box == box)
  }

  names_all and every other in others { jams_by(other.jam_turn, puzzle, turn, other.box) }
}

spec fn jams_by(last: Int, puzzle: Puzzle, turn: Int, box: BoxId) -> Bool {
  require 0 <= turn < puzzle.clues.log.size

  turn < last < puzzle.clues.log.size
    and last <= turn + puzzle.foresight
    and puzzle.clues.step(puzzle.solution.bays[turn], turn, box) is some(after)
    and every attempt: Replay {
      not gets_through(attempt, puzzle.clues, after, turn + 1, last + 1)
    }
}

// A mistake is dealt with first, since nothing can be deduced on top of one.
pub fn hint_for(puzzle: Puzzle, numbering: Numbering) -> Hint? {
  require numbering.size == puzzle.clues.log.size
  spec order = puzzle.solution.order
  claim (result is none) == every turn, box in order { numbering[turn] == box }
  claim if result is some(:rub_out(box, turn)) { numbering[turn] == box and order[turn] != box }
  claim if result is some(:write(box, turn, _)) { numbering[turn] is none and order[turn] == box }

  // A number is only given away once all before it are right, and with a true reason.
  claim if result is some(:write(_, turn, others)) {
    explains(others, puzzle, turn)
      and every earlier in 0..turn { numbering[earlier] == order[earlier] }
  }

  for turn, answer in numbering {
    if answer is some(box) and box != puzzle.solution.order[turn] { return :rub_out(box, turn) }
  }

  turn = try numbering.find_where(answer => answer is none)
  :write(puzzle.solution.order[turn], turn, rivals(puzzle, turn))
}

fn rivals(puzzle: Puzzle, turn: Int) -> List<Rival> {
  proved require 0 <= turn < puzzle.clues.log.size
  claim explains(result, puzzle, turn)

  choices = puzzle.clues.choices(puzzle.solution.bays[turn], turn)
  others = choices.filter(box => box != puzzle.solution.order[turn])
  others.map(box => Rival { box, jam_turn: jam_turn(puzzle, turn, box) })
}

fn jam_turn(puzzle: Puzzle, turn: Int, rival: BoxId) -> Int {
  proved require 0 <= turn < puzzle.clues.log.size and rival != puzzle.solution.order[turn]
  claim jams_by(result, puzzle, turn, rival)

  after =
    puzzle.clues.step(puzzle.solution.bays[turn], turn, rival) else panic("a rival fits its turn")
  prove is_settled(puzzle.clues, puzzle.solution, turn, puzzle.foresight)
  prove not is_plausible(puzzle.clues, puzzle.solution.bays[turn], turn, rival, puzzle.foresight)
  for later in turn + 1..puzzle.size() {
    invariant later <= turn + puzzle.foresight

    if not can_reach(puzzle.clues, after, turn + 1, later + 1) { return later }
  }

  panic("a puzzle has one answer")
}
