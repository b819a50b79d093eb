import ./examples { small_puzzle }

fn standing(numbering: Numbering) -> Standing { Progress.of(small_puzzle(), numbering).standing }

expect standing([none, none, 5, none, none, 1]) == :waiting
expect standing([4, 0, 5, 3, 2, 1]) == :finished
expect standing([0, none, 5, none, none, 1]) == :mismatch(0)

test "a wrong number that fits its own turn can lead to a dead end" {
  // Taking 3 first drops 0 on 1. That leaves only 1 and 5 under one blocker, and both go later.
  expect standing([3, none, 5, none, none, 1]) == :dead_end
}
