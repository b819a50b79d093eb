expect Bay.full(3, 2).stacks == [[3, 0], [4, 1], [5, 2]]

test "a box's blockers are the boxes on top of it" {
  bay = Bay { stacks: [[0, 1, 2], [3], []] }
  expect [0, 1, 2, 3, 4].map(box => bay.blockers(box)) == [some(2), some(1), some(0), some(0), none]
}

test "each blocker goes to the stack that's shortest by then, and a tie goes left" {
  bay = Bay { stacks: [[4], [0, 1, 2, 3], []] }
  expect bay.without(0) == Bay { stacks: [[4, 2], [], [3, 1]] }
}

test "a blocker never goes back on its own stack, even when that's the shortest" {
  bay = Bay { stacks: [[0, 1], [2, 3, 4]] }
  expect bay.without(0) == Bay { stacks: [[], [2, 3, 4, 1]] }
}

test "a box on top leaves without disturbing the rest" {
  bay = Bay { stacks: [[0, 1], [2]] }
  expect bay.without(1) == Bay { stacks: [[0], [2]] }
  expect bay.without(7) is none
}
