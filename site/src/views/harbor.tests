import ../rules/deal { deal }

test "a carried box never jumps, or passes through another" {
  ship = each(Ship.barge, Ship.coaster, Ship.freighter, Ship.leviathan)
  harbor = Harbor.of(ship)
  replay = deal(ship, 2).solution
  var playhead = Playhead.at(replay, 0)
  var last = harbor.pose(replay, playhead)
  while playhead.turn < replay.turns() {
    playhead = playhead.advanced(replay, 0.02)
    pose = harbor.pose(replay, playhead)
    expect (pose.spreader.x - last.spreader.x).abs() + (pose.spreader.y - last.spreader.y).abs()
      < 110.0
    if pose.lifted is some((_, point)) {
      for stack, boxes in pose.bay.stacks {
        is_above = point.y < tier_y(boxes.size) + 0.001
        expect is_above or (point.x - stack_x(stack)).abs() >= 100.0
      }
    }

    last = pose
  }
}

test "the loaded truck drives off, and comes back empty" {
  replay = deal(:barge, 1).solution
  trucks = [0.0, 0.3, 0.4, 0.8].map(phase => {
    pose = Harbor.of(:barge).pose(replay, Playhead { order: replay.order, turn: 1, phase })
    (pose.on_truck, pose.truck_away > 0.5)
  })

  expect trucks == [(some(1), false), (some(1), true), (none, true), (none, false)]
}
