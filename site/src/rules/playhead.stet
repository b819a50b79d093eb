// Where the animation has got to in a replay.
import ./bay { BoxId }
import ./lifts { Lift, lifts_for }
import ./replay { Replay }

// `order` is that of the replay that's being shown. `turn` of its turns are over, and so are `lift`
// lifts of the next. `phase` runs from 0 to 1 through the lift that's under way.
pub data Playhead { order: List<BoxId> = [], turn: Int = 0, lift: Int = 0, phase: F64 = 0.0 }

pub fn Playhead.at(replay: Replay, turn: Int) -> Playhead {
  claim result == Playhead { order: replay.order, turn: max(0, min(turn, replay.turns())) }

  Playhead { order: replay.order, turn: turn.clamp(0, replay.turns()) }
}

pub fn Playhead.is_between_turns(self) -> Bool { @lift == 0 and @phase == 0.0 }

// Moves to another replay, going back to the first turn on which the two differ if it has begun.
pub fn Playhead.following(self, replay: Replay) -> Playhead {
  claim result.order == replay.order and result.turn <= min(@turn, replay.turns())

  // What the crane has done, or has begun, is never a turn that the player has since changed.
  claim every turn in 0..result.turn { @order.get(turn) == replay.order[turn] }
  claim result.is_between_turns() or @order.get(result.turn) == replay.order.get(result.turn)

  // It goes back no further than it has to.
  claim if not identical(result, Playhead { ..self, order: replay.order }) {
    result == Playhead.at(replay, result.turn)
      and (result.turn == replay.turns() or @order.get(result.turn) != replay.order[result.turn])
  }

  var shared = 0
  while shared < min(@order.size, replay.turns()) and @order[shared] == replay.order[shared] {
    shared += 1
  }

  if @turn < shared {
    Playhead { ..self, order: replay.order }
  } else {
    Playhead.at(replay, shared)
  }
}

// The lifts of the turn that's under way or about to start.
pub fn Playhead.lifts(self, replay: Replay) -> List<Lift> {
  claim if replay.order.get(@turn) is some(box) { result == lifts_for(replay.bays[@turn], box) }

  box = replay.order.get(@turn) else return []
  lifts_for(replay.bays[@turn], box)
}

// Goes on by this share of a lift, but no further than the end of the lift that's under way.
pub fn Playhead.advanced(self, replay: Replay, share: F64) -> Playhead {
  // It stays on its replay, since `following` would take a lost order for a change of numbers.
  claim if @order == replay.order { result.order == @order }

  // A lift is played from its start, and moves on by just this share.
  claim identical(result.phase, if @phase + share < 1.0 { @phase + share } else { 0.0 })

  // No lift is skipped, and a turn is over only once its last lift is.
  claim if 0 <= @turn < replay.turns() {
    has_more_lifts = @lift + 1 < @lifts(replay).size
    next = if has_more_lifts { (@turn, @lift + 1) } else { (@turn + 1, 0) }
    (result.turn, result.lift) == if @phase + share < 1.0 { (@turn, @lift) } else { next }
  }

  if @phase + share < 1.0 {
    Playhead { ..self, phase: @phase + share }
  } else if @lift + 1 < @lifts(replay).size {
    Playhead { ..self, lift: @lift + 1, phase: 0.0 }
  } else {
    Playhead.at(replay, @turn + 1)
  }
}
