// The harbor's measurements, and where its moving parts are at each moment of a lift.
import ../rules/bay { Bay, BoxId, Place }
import ../rules/playhead { Playhead }
import ../rules/replay { Replay }
import ../rules/ship { Ship }
import ./container { bay_width, stack_x, tier_y }

// A box's point is its top left corner, and the spreader's is that of the box that it would hold.
pub data Point { x: F64, y: F64 }

pub const quay_y = -64.0
const truck_bed_y = quay_y - 34.0

// `carry_y` is high enough for a box to clear the tallest stack that there could be.
pub data Harbor { hold_width: F64, quay_x: F64, truck: Point, carry_y: F64, boom_y: F64 }

pub fn Harbor.of(ship: Ship) -> Harbor {
  hold_width = bay_width(ship.stacks)
  quay_x = hold_width + 62.0
  carry_y = tier_y(ship.headroom()) - 4.0
  truck = Point { x: quay_x + 50.0, y: truck_bed_y + tier_y(0) }
  Harbor { hold_width, quay_x, truck, carry_y, boom_y: carry_y - 52.0 }
}

// `bay` has the boxes that are at rest, and `lifted` the one that the crane is dealing with.
// `truck_away` runs from 0, under the crane, to 1, out of sight.
pub data Pose {
  bay: Bay,
  spreader: Point,
  lifted: (BoxId, Point)? = none,
  on_truck: BoxId? = none,
  truck_away: F64 = 0.0,
}

const grab_phase = 0.36
const release_phase = 0.87
const truck_gone_phase = 0.34
const truck_back_phase = 0.72

pub fn Harbor.pose(self, replay: Replay, playhead: Playhead) -> Pose {
  last_box = replay.order.get(playhead.turn - 1)
  if playhead.is_between_turns() {
    spreader = Point { x: @truck.x, y: @carry_y }
    return Pose { bay: replay.bays[playhead.turn], spreader, on_truck: last_box }
  }

  lifts = playhead.lifts(replay)
  lift = lifts[playhead.lift]
  phase = playhead.phase
  start = @point_of(lifts.get(playhead.lift - 1)?.to)
  (from, to) = (@point_of(lift.from), @point_of(lift.to))
  spreader = @spreader_at(phase, start.x, from, to)
  box_point = if phase < grab_phase { from } else if phase < release_phase { spreader } else { to }

  // The last turn's truck makes way for an empty one during the first lift.
  is_changing_trucks = playhead.lift == 0 and last_box is not none
  Pose {
    bay: lift.bay,
    spreader,
    lifted: (lift.box, box_point),
    on_truck: if is_changing_trucks and phase < truck_gone_phase { last_box } else { none },
    truck_away: if is_changing_trucks { truck_away(phase) } else { 0.0 },
  }
}

// No place in the bay means the truck.
fn Harbor.point_of(self, place: Place?) -> Point {
  if place is some(at) { Point { x: stack_x(at.stack), y: tier_y(at.tier) } } else { @truck }
}

// The spreader goes across, down and up for the box, and then across, down and up to leave it.
fn Harbor.spreader_at(self, phase: F64, start_x: F64, from: Point, to: Point) -> Point {
  fetching = ease(phase, 0.2, grab_phase) - ease(phase, grab_phase, 0.52)
  leaving = ease(phase, 0.72, release_phase) - ease(phase, release_phase, 1.0)
  Point {
    x: start_x
      + (from.x - start_x) * ease(phase, 0.0, 0.2)
      + (to.x - from.x) * ease(phase, 0.52, 0.72),
    y: @carry_y + (from.y - @carry_y) * fetching + (to.y - @carry_y) * leaving,
  }
}

fn truck_away(phase: F64) -> F64 {
  ease(phase, 0.0, truck_gone_phase) - ease(phase, truck_gone_phase, truck_back_phase)
}

// Rises smoothly from 0 to 1 as the phase goes from `start` to `end`.
fn ease(phase: F64, start: F64, end: F64) -> F64 {
  t = ((phase - start) / (end - start)).clamp(0.0, 1.0)
  t * t * (3.0 - 2.0 * t)
}
