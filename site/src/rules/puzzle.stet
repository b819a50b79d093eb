// A job that's fit to be played.
import ./bay { BoxId }
import ./clues { Clues }
import ./deduce { is_settled, settled_is_unique, solves }
import ./replay { Replay }

// `foresight` is the most turns that the player has to look ahead to rule a box out.
pub type Puzzle {
  pub readonly clues: Clues,
  pub readonly solution: Replay,
  pub readonly foresight: u8,
}
  claim solves(@solution, @clues)
  // The whole order can be deduced, a turn at a time.
  claim every turn in 0..@clues.log.size { is_settled(@clues, @solution, turn, @foresight) }
  // Most of the numbers are missing.
  claim 2 * @clues.labels.count(label => label is not none) < @clues.log.size
  // A label is the box's true number.
  claim every turn, label in @clues.labels { label is none or label == @solution.order[turn] }
  // Every box leaves exactly once.
  claim every box: BoxId { @clues.start.copies_of(box) == @solution.order.count_of(box) }
  claim every box in 0..@clues.log.size { @solution.order.count_of(box) == 1 }
  claim every box in @solution.order { 0 <= box < @clues.log.size }
  claim every stack in @solution.last_bay().stacks { stack.is_empty() }

// The only way to make a Puzzle. It's none unless the job keeps all of the rules above.
pub fn Puzzle.of(clues: Clues, order: [BoxId], foresight: u8) -> Puzzle? {
  claim if result is some(puzzle) {
    puzzle.clues == clues and puzzle.solution.order == order and puzzle.foresight == foresight
  }

  turns = clues.turns()
  if order.size != turns or 2 * clues.label_count() >= turns { return none }

  solution = Replay.of(clues, order.map(box => some(box)))
  if solution.turns() < turns or not solution.last_bay().is_empty() { return none }
  for box in 0..turns {
    if solution.order.count(left => left == box) != 1 { return none }
  }

  for turn in 0..turns {
    if not is_settled(clues, solution, turn, foresight) { return none }
  }

  // There are as many turns as boxes, so none is left for a box from outside the range.
  proof pigeonhole(range_list(0, turns), box => box, solution.order)
  Puzzle { clues, solution, foresight }
}

pub fn Puzzle.size(self) -> Int { @clues.turns() }

// No other order fits the log and the labels, however far ahead one looks.
pub proof fn has_one_answer(puzzle: Puzzle, other: Replay) {
  require solves(other, puzzle.clues)
  claim other.order == puzzle.solution.order

  settled_is_unique(puzzle.clues, puzzle.solution, other, puzzle.foresight)
}
