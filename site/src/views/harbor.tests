import ../rules/deal { deal }

test "a carried box never jumps, or passes through another" {
  ship = each(Ship.barge, Ship.coaster, Ship.freighter, Ship.leviathan)
  harbor = Harbor.of(ship)
  replay = deal(ship, 2).solution
  var playhead = Playhead.at(replay, 0)
  var last = harbor.pose(replay, playhead)
  while playhead.turn < replay.turns() {
    playhead = playhead.advanced(replay, 0.02)
    pose = harbor.pose(replay, playhead)
    expect (pose.spreader.x - last.spreader.x).abs() + (pose.spreader.y - last.spreader.y).abs()
      < 110.0
    if pose.lifted is some((_, point)) {
      for stack, boxes in pose.bay.stacks {
        is_above = point.y < tier_y(boxes.size) + 0.001
        expect is_above or (point.x - stack_x(stack)).abs() >= 100.0
      }
    }

    last = pose
  }
}
