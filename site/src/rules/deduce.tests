import ./examples { small_job }

test "with no labels, the first turn of the small job could be any box of the bottom tier" {
  clues = small_job()
  replay = Replay.of(clues, [4, 0, 5, 3, 2, 1])
  expect [3, 4, 5].all(box => is_plausible(clues, clues.start, 0, box, 1))
  expect not is_plausible(clues, clues.start, 0, 0, 1)
  expect not is_settled(clues, replay, 0, 1)
}

test "a label on the next turn settles this one, for someone who looks that far" {
  // Box 0 has one box on it only if 4 went first, or 5. With 5 kept for later, that leaves 4.
  clues = small_job(labels: [none, 0, 5, none, none, none])
  replay = Replay.of(clues, [4, 0, 5, 3, 2, 1])
  expect not is_settled(clues, replay, 0, 0)
  expect is_settled(clues, replay, 0, 1)
}

test "looking ahead stops at the end of the job" {
  clues = small_job()
  expect is_plausible(clues, Bay { stacks: [[], [1], []] }, 5, 1, 4)
}
