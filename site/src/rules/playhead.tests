import ./examples { small_job }

fn replay_of(order: [Int]) -> Replay {
  Replay.of(small_job(), List.filled_by(6, turn => order.get(turn)))
}

test "a turn takes a lift for its blocker and one for its box" {
  replay = replay_of([4, 0])
  first = Playhead.at(replay, 0).advanced(replay, 0.5)
  expect (first.turn, first.lift, first.phase) == (0, 0, 0.5)
  second = first.advanced(replay, 0.5)
  expect (second.turn, second.lift, second.phase) == (0, 1, 0.0)
  expect second.advanced(replay, 1.0) == Playhead.at(replay, 1)
}

test "a change to the turn that's under way, or an earlier one, sends the crane back to it" {
  replay = replay_of([4, 0, 5])
  mid_lift = Playhead.at(replay, 1).advanced(replay, 0.5)
  expect mid_lift.following(replay_of([4])) == Playhead.at(replay_of([4]), 1)
  expect mid_lift.following(replay_of([3, 1])) == Playhead.at(replay_of([3, 1]), 0)
}

test "a change to a later turn doesn't interrupt a lift" {
  replay = replay_of([4, 0, 5])
  mid_lift = Playhead.at(replay, 1).advanced(replay, 0.5)
  expect mid_lift.following(replay_of([4, 0])) == Playhead { order: [4, 0], turn: 1, phase: 0.5 }
}
