// Makes up jobs. Nothing here has to be trusted, since `Puzzle.of` has the last word on each one.
import random

import ./bay { Bay, BoxId }
import ./clues { Clues }
import ./deduce { is_settled }
import ./puzzle { Puzzle }
import ./replay { Replay }
import ./ship { Ship }

// A search that has had this many tries is probably stuck, and does better to start again.
const tries_before_restart = 250

// A job whose order can be deduced, but which may still be dull or have too many labels.
type Draft { clues: Clues, solution: Replay }

// The same ship and number always give the same puzzle. A shuffled order usually needs about half
// of its labels, so this swaps turns until the order needs fewer, and has enough to think about.
pub fn deal(ship: Ship, number: Int) -> Puzzle {
  // The help tells the player how far they'll need to look ahead on each ship.
  claim result.foresight == ship.foresight

  var rng = random.stream(number, Int(ship))
  loop {
    var order = List.filled_by(ship.boxes(), box => box)
    rng.shuffle(edit order)
    var least_flaws = Int.max_value()
    for _ in 0..tries_before_restart {
      var changed = order
      changed.swap(rng.below(order.size), rng.below(order.size))
      draft = Draft.of(ship, changed)
      flaws = draft.flaws(ship)
      if flaws == 0 and Puzzle.of(draft.clues, changed, ship.foresight) is some(puzzle) {
        return puzzle
      }

      if flaws <= least_flaws { (order, least_flaws) = (changed, flaws) }
    }
  }
}

// Unloads the ship in this order to get its log, and reveals labels until the order can be deduced.
fn Draft.of(ship: Ship, order: List<BoxId>) -> Draft {
  var bays: List<Bay> = [Bay.full(ship.stacks, ship.tiers)]
  var log = List<Int>()
  for turn, box in order {
    log.push(bays[turn].blockers(box) else panic("an order has each box once"))
    bays.push(bays[turn].without(box) else panic("an order has each box once"))
  }

  clues = Clues { start: bays[0], log, labels: List.filled(order.size, none) }
  var draft = Draft { clues, solution: Replay { order, bays } }
  for turn in 0..order.size { draft.settle(turn, ship.foresight) }
  draft
}

// Reveals one label if this turn is in doubt. The latest that helps gives away the least, and the
// turn's own label always does.
fn Draft.settle(edit self, turn: Int, foresight: u8) {
  if is_settled(@clues, @solution, turn, foresight) { return }
  for later in reverse turn..min(turn + 1 + foresight, @clues.turns()) {
    if @clues.labels[later] is not none { continue }
    @clues.labels[later] = @solution.order[later]
    if is_settled(@clues, @solution, turn, foresight) { return }
    @clues.labels[later] = none
  }
}

// How far the job is from a good one, which has most labels missing, enough forks, and about as
// many blockers to move as it has boxes.
fn Draft.flaws(self, ship: Ship) -> Int {
  var forks = 0
  for turn in 0..@clues.turns() {
    if @clues.choices(@solution.bays[turn], turn).size > 1 { forks += 1 }
  }

  extra_labels = max(@clues.label_count() - (ship.boxes() - 1) / 2, 0)
  missing_forks = max(ship.least_forks - forks, 0)
  missing_blockers = max(ship.boxes() * 3 / 4 - @clues.log.sum(), 0)
  extra_labels + missing_forks + missing_blockers
}
