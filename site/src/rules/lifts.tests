import random

import ./ship { Ship }

test "the blockers are lifted from the top down, and then the box goes ashore" {
  lifts = lifts_for(Bay { stacks: [[4], [0, 1, 2], []] }, 0)
  expect lifts.map(lift => (lift.box, lift.from.tier)) == [(2, 2), (1, 1), (0, 0)]
  expect lifts.map(lift => lift.to)
    == [some(Place { stack: 2, tier: 0 }), some(Place { stack: 0, tier: 1 }), none]
}

test "in any order, the lifts end where the turn does, and fit in the drawings" (
  ship: Ship,
  seed: u32,
) {
  var order = List.filled_by(ship.boxes(), box => box)
  var rng = random.new(seed)
  rng.shuffle(edit order)
  var bay = Bay.full(ship.stacks, ship.tiers)
  for box in order {
    var carried = copy bay
    for lift in lifts_for(bay, box) {
      expect carried.stacks[lift.from.stack].pop() == lift.box and carried == lift.bay
      to = lift.to else continue
      expect carried.stacks[to.stack].size == to.tier and to.tier < ship.headroom()
      carried.stacks[to.stack].push(lift.box)
    }

    expect bay.without(box) == carried
    bay = carried
  }
}
