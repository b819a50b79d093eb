// Deals every job of a ship, which shows that the dealer always comes up with a puzzle, and that
// it's still the puzzle that people's links and saved sheets were made for. The leviathan takes
// most of a minute, so it's left to slow/every_leviathan_job.stet.
import codec
import parallel
import sha256

import ../site/src/rules/deal { deal }
import ../site/src/rules/job { last_job }
import ../site/src/rules/ship { Ship }

// These are of the jobs as they were first released. Copying a new one in here would leave saved
// sheets on the wrong puzzles, so a new kind of job needs a new ship, at the end of the table.
table released_digest(ship: Ship) -> Str {
  :barge     => "c31343aad5a607d6eb420d8341f06c0bda7a8cecaf5b36436c52a9251fa6b862"
  :coaster   => "32ed7e0e5c9701ba7d486b6a7afb4a5be5924eb817710f1853a7fd8584a4ec51"
  :freighter => "d99b6835a6dc6e21461465ad79ef7e0111e6f7fd411dc5e889b0eea3ad9380ec"
  :leviathan => "57d8da96a0daf702ccdc109bc57e6910602289ec6d1ae9d0e1c7ee01616feda5"
}

// A job's starting stacks, log, labels and answer.
fn job_line(ship: Ship, number: Int) -> Text {
  puzzle = deal(ship, number)
  stacks = puzzle.clues.start.stacks.map(stack => spaced(stack)).join(" | ")
  labels = puzzle.clues.labels.map(label => if label is some(box) { "{box}" } else { "." })
  "{stacks}; {spaced(puzzle.clues.log)}; {labels.join(" ")}; {spaced(puzzle.solution.order)}"
}

fn spaced(numbers: [Int]) -> Text { numbers.map(number => "{number}").join(" ") }

pub fn has_released_jobs(ship: Ship) -> Bool {
  numbers = List.filled_by(last_job, at => at + 1)
  lines = parallel.map(numbers, number => job_line(ship, number))
  digest = codec.hex(sha256.sha256(lines.join("\n")))
  if digest == released_digest(ship) { return true }
  Console.print("The {ship.name}'s jobs aren't those that were released. Digest: {digest}")
  false
}

fn main() -> u8 {
  for ship in Ship.all {
    if ship != :leviathan and not has_released_jobs(ship) { return 1 }
  }

  0
}
