// A turn taken apart into single lifts, for the views that show how it went.
import ./bay { Bay, BoxId, Place }

// `to` is none for the box that goes ashore. `bay` has all the other boxes, which stay put.
pub data Lift { box: BoxId, from: Place, to: Place?, bay: Bay }

// The lifts that dig this box out and take it ashore. There are none if it isn't aboard.
pub fn lifts_for(bay: Bay, box: BoxId) -> List<Lift> {
  // There's a lift for each blocker, and one for the box itself.
  claim if bay.blockers(box) is some(blockers) { result.size == blockers + 1 }

  place = bay.place_of(box) else return []
  bay.stages(place).map(stage => lift_top(stage, place))
}

fn lift_top(stage: Bay, wanted: Place) -> Lift {
  var bay = stage
  box = bay.stacks[wanted.stack].pop() else panic("the wanted box is still in its stack")
  from = Place { stack: wanted.stack, tier: bay.stacks[wanted.stack].size }
  landing = stage.landing(wanted.stack)
  to = if from == wanted {
    none
  } else {
    some(Place { stack: landing, tier: bay.stacks[landing].size })
  }

  Lift { box, from, to, bay }
}
