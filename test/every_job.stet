// Deals every job of a ship, which shows that the dealer always comes up with a puzzle, and that
// it's still the puzzle that people's links and saved sheets were made for. The leviathan takes
// most of a minute, so each half of its jobs has a script of its own, beside this one.
import codec
import parallel
import sha256

import ../site/src/rules/deal { deal }
import ../site/src/rules/job { last_job }
import ../site/src/rules/ship { Ship }

// These are of the jobs as they were first released. Copying a new one in here would leave saved
// sheets on the wrong puzzles, so a new kind of job needs a new ship, at the end of the table.
pub table Batch   | ship: Ship | first: Int | last: Int | digest: Str {
  barge           | :barge     | 1          | last_job  | "c31343aad5a607d6eb420d8341f06c0bda7a8cecaf5b36436c52a9251fa6b862"
  coaster         | :coaster   | 1          | last_job  | "32ed7e0e5c9701ba7d486b6a7afb4a5be5924eb817710f1853a7fd8584a4ec51"
  freighter       | :freighter | 1          | last_job  | "d99b6835a6dc6e21461465ad79ef7e0111e6f7fd411dc5e889b0eea3ad9380ec"
  early_leviathan | :leviathan | 1          | 5000      | "a7f5c8558cb34dd31a27117bf9b4c897906bf86009ab33aa511e9ac3ae3de917"
  late_leviathan  | :leviathan | 5001       | last_job  | "0acf6beacea5ec2bf80c318c2c5943e90291143b2fdef36cf48af9cc710a4122"
}

// A job's starting stacks, log, labels and answer.
fn job_line(ship: Ship, number: Int) -> Text {
  puzzle = deal(ship, number)
  stacks = puzzle.clues.start.stacks.map(stack => spaced(stack)).join(" | ")
  labels = puzzle.clues.labels.map(label => if label is some(box) { "{box}" } else { "." })
  "{stacks}; {spaced(puzzle.clues.log)}; {labels.join(" ")}; {spaced(puzzle.solution.order)}"
}

fn spaced(numbers: [Int]) -> Text { numbers.map(number => "{number}").join(" ") }

fn Batch.numbers(self) -> List<Int> { List.filled_by(@last - @first + 1, at => @first + at) }

pub fn has_released_jobs(batch: Batch) -> Bool {
  lines = parallel.map(batch.numbers(), number => job_line(batch.ship, number))
  digest = codec.hex(sha256.sha256(lines.join("\n")))
  if digest == batch.digest { return true }
  Console.print("The {batch.name} jobs aren't those that were released. Digest: {digest}")
  false
}

fn main() -> u8 {
  for ship in Ship.all {
    numbers = Batch.all.filter(batch => batch.ship == ship).flat_map(batch => batch.numbers())
    if numbers != List.filled_by(last_job, at => at + 1) {
      Console.print("The batches don't have each of the {ship.name}'s jobs.")
      return 1
    }
  }

  for batch in Batch.all {
    if batch.ship != :leviathan and not has_released_jobs(batch) { return 1 }
  }

  0
}
