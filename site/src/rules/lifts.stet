// A turn taken apart into single lifts, for the views that show how it went.
import ./bay { Bay, BoxId, Place }

// `to` is none for the box that goes ashore. `bay` has all the other boxes, which stay put.
pub data Lift { box: BoxId, from: Place, to: Place?, bay: Bay }

// Whether `whole` is the lift's bay with its box put down at this place, on top of a stack.
spec fn Lift.rests_at(self, place: Place, whole: Bay) -> Bool {
  0 <= place.stack < @bay.stacks.size
    and place.tier == @bay.stacks[place.stack].size
    and whole.stacks.size == @bay.stacks.size
    and every at, stack in @bay.stacks {
      whole.stacks[at] == if at == place.stack { stack + [@box] } else { stack[..] }
    }
}

// The lifts that dig this box out and take it ashore. There are none if it isn't aboard.
pub fn lifts_for(bay: Bay, box: BoxId) -> List<Lift> {
  // There's a lift for each blocker, and one for the box itself.
  claim result.size == if bay.blockers(box) is some(blockers) { blockers + 1 } else { 0 }

  // Each takes the top of that box's stack from one stage of the turn. A blocker lands on the
  // shortest other stack, with ties going left, and that makes the next stage.
  claim if bay.place_of(box) is some(dug) {
    stages = bay.stages(dug)
    every at, lift in result {
      lift.from.stack == dug.stack
        and lift.rests_at(lift.from, stages[at])
        and if lift.to is some(to) {
          at + 1 < stages.size
            and to.stack == stages[at].landing(dug.stack)
            and lift.rests_at(to, stages[at + 1])
        } else {
          at + 1 == stages.size
        }
    }
  }

  // The last takes the box ashore, and leaves the bay that the replay goes on from.
  claim if result.last() is some(last) {
    last.box == box and last.to is none and bay.without(box) == last.bay
  }

  place = bay.place_of(box) else return []
  bay.stages(place).map(stage => lift_top(stage, place))
}

fn lift_top(stage: Bay, wanted: Place) -> Lift {
  proved require 0 <= wanted.stack < stage.stacks.size and stage.stacks[wanted.stack].size > 0
  claim result.from.stack == wanted.stack and result.rests_at(result.from, stage)
  claim (result.to is none) == (result.from == wanted)
  claim if result.to is some(to) {
    to == Place { stack: stage.landing(wanted.stack), tier: stage.stacks[to.stack].size }
  }

  var bay = stage
  box = bay.stacks[wanted.stack].pop() else panic("the wanted box is still in its stack")
  from = Place { stack: wanted.stack, tier: bay.stacks[wanted.stack].size }
  landing = stage.landing(wanted.stack)
  to = if from == wanted {
    none
  } else {
    some(Place { stack: landing, tier: bay.stacks[landing].size })
  }

  Lift { box, from, to, bay }
}
