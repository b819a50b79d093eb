import ./examples { small_job }

const order = [4, 0, 5, 3, 2, 1]

test "a job with more than one answer is refused" {
  expect Puzzle.of(small_job(), order, 5) is none

  // The order 3, 1, 5, 0, 2, 4 fits these labels too.
  expect Puzzle.of(small_job(labels: [none, none, 5, none, 2, none]), order, 5) is none
}

test "a job with half of its labels or more is refused" {
  expect Puzzle.of(small_job(labels: [none, 0, 5, none, 2, none]), order, 5) is none
}

test "an order that doesn't fit the log is refused" {
  clues = small_job(labels: [none, none, 5, none, none, 1])
  expect Puzzle.of(clues, order, 5) is not none
  expect Puzzle.of(clues, [0, 4, 5, 3, 2, 1], 5) is none
  expect Puzzle.of(clues, [4, 0, 5], 5) is none
}
