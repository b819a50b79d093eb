import ./examples { small_job }

test "a whole numbering empties the bay, by way of the bays worked out by hand" {
  replay = Replay.of(small_job(), [4, 0, 5, 3, 2, 1])
  expect replay.order == [4, 0, 5, 3, 2, 1]
  expect replay.bays.map(bay => bay.stacks) == [
    [[3, 0], [4, 1], [5, 2]],
    [[3, 0, 1], [], [5, 2]],
    [[3], [1], [5, 2]],
    [[3, 2], [1], []],
    [[], [1], [2]],
    [[], [1], []],
    [[], [], []],
  ]
}

test "the crane waits at the first missing number, whatever comes after it" {
  expect Replay.of(small_job(), [4, 0, none, 3, 2, 1]).order == [4, 0]
  expect Replay.of(small_job(), [none, 0, 5, 3, 2, 1]).order.is_empty()
}

test "the crane stops short of a turn that wouldn't match the log" {
  expect Replay.of(small_job(), [4, 1, 5, 3, 2, 0]).order == [4]
}

test "a box can't leave twice" {
  expect Replay.of(small_job(), [4, 4, 5, 3, 2, 1]).order == [4]
}

test "a label keeps its turn for its box, and its box for its turn" {
  clues = small_job(labels: [none, none, 5, none, none, none])
  expect clues.choices(clues.start, 0) == [3, 4]
  expect clues.choices(Bay { stacks: [[3, 1], [5, 2]] }, 2) == [5]
}
