import ./bay { Bay }
import ./clues { Clues }
import ./puzzle { Puzzle }

// A job that's small enough to work out by hand. These are the bays before each turn, if the boxes
// leave in the order 4, 0, 5, 3, 2, 1.
//
//               1
//     0 1 2     0 . 2     . . 2     2 . .
//     3 4 5     3 . 5     3 1 5     3 1 .     . 1 2     . 1 .
pub fn small_job(labels: List<Int?> = [none, none, none, none, none, none]) -> Clues {
  Clues { start: Bay.full(3, 2), log: [1, 1, 1, 1, 0, 0], labels }
}

// The small job, with the two labels that leave it one answer.
pub fn small_puzzle() -> Puzzle {
  clues = small_job(labels: [none, none, 5, none, none, 1])
  Puzzle.of(clues, [4, 0, 5, 3, 2, 1], 5) else panic("this job has one answer")
}
