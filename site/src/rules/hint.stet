// Hints, which take the step that a careful player would take next, and say why.
import ./bay { BoxId }
import ./clues { Numbering }
import ./deduce { can_reach }
import ./puzzle { Puzzle }

// A box that fits a turn's own clues, but after which no choice gets the crane past `jam_turn`.
pub data Rival { box: BoxId, jam_turn: Int }

pub type Hint = rub_out(box: BoxId, turn: Int) | write(box: BoxId, turn: Int, rivals: List<Rival>)

pub fn Hint.box(self) -> BoxId {
  match self {
    :rub_out(box, _) | :write(box, _, _) => box
  }
}

// A mistake is dealt with first, since nothing can be deduced on top of one.
pub fn hint_for(puzzle: Puzzle, numbering: Numbering) -> Hint? {
  require numbering.size == puzzle.clues.log.size
  spec order = puzzle.solution.order
  claim (result is none) == every turn, box in order { numbering[turn] == box }
  claim if result is some(:rub_out(box, turn)) { numbering[turn] == box and order[turn] != box }
  claim if result is some(:write(box, turn, _)) { numbering[turn] is none and order[turn] == box }

  for turn, answer in numbering {
    if answer is some(box) and box != puzzle.solution.order[turn] { return :rub_out(box, turn) }
  }

  turn = try numbering.find_where(answer => answer is none)
  :write(puzzle.solution.order[turn], turn, rivals(puzzle, turn))
}

fn rivals(puzzle: Puzzle, turn: Int) -> List<Rival> {
  choices = puzzle.clues.choices(puzzle.solution.bays[turn], turn)
  others = choices.filter(box => box != puzzle.solution.order[turn])
  others.map(box => Rival { box, jam_turn: jam_turn(puzzle, turn, box) })
}

fn jam_turn(puzzle: Puzzle, turn: Int, rival: BoxId) -> Int {
  after =
    puzzle.clues.step(puzzle.solution.bays[turn], turn, rival) else panic("a rival fits its turn")
  for later in turn + 1..puzzle.size() {
    if not can_reach(puzzle.clues, after, turn + 1, later + 1) { return later }
  }

  panic("a puzzle has one answer")
}
