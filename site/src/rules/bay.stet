// A ship's bay, and what the crane does to it.

// A box's identity, which it keeps wherever it's moved. It says nothing about the box's number.
pub type BoxId = Int

// The stacks run from left to right, and each lists its boxes from the bottom up. There are at
// least two, so that a blocker always has somewhere to go.
pub data Bay { stacks: List<List<BoxId>> } where stacks.size >= 2

pub data Place { stack: Int, tier: Int }

// A full bay, with its boxes named from 0 in reading order.
pub fn Bay.full(stacks: Int, tiers: Int) -> Bay {
  require stacks >= 2 and tiers >= 0

  Bay {
    stacks: List.filled_by(stacks, stack => {
      List.filled_by(tiers, tier => (tiers - 1 - tier) * stacks + stack)
    }),
  }
}

pub fn Bay.is_empty(self) -> Bool { @stacks.all(stack => stack.is_empty()) }

pub spec fn Bay.copies_of(self, box: BoxId) -> Int { @stacks.sum(stack => stack.count_of(box)) }

pub fn Bay.place_of(self, box: BoxId) -> Place? {
  claim (result is none) == every stack in @stacks { not stack.has(box) }
  claim if result is some(place) {
    0 <= place.stack < @stacks.size and @stacks[place.stack].get(place.tier) == box
  }

  for stack, boxes in @stacks {
    if boxes.find(box) is some(tier) { return Place { stack, tier } }
  }

  none
}

// How many boxes are on top of this one, or none if it isn't aboard.
pub fn Bay.blockers(self, box: BoxId) -> Int? {
  claim (result is none) == (@place_of(box) is none)
  claim if result is some(count) {
    count >= 0 and any stack in @stacks { stack.get(stack.size - 1 - count) == box }
  }

  place = try @place_of(box)
  @stacks[place.stack].size - 1 - place.tier
}

// The stack that takes a blocker from this one: the shortest other, with ties going left.
pub fn Bay.landing(self, from: Int) -> Int {
  claim 0 <= result < @stacks.size and result != from
  claim every other, stack in @stacks { other == from or @stacks[result].size <= stack.size }
  claim every left in 0..result { left == from or @stacks[left].size > @stacks[result].size }

  var best = if from == 0 { 1 } else { 0 }
  for other, stack in @stacks {
    if other != from and stack.size < @stacks[best].size { best = other }
  }

  best
}

// The bay once the top box of this stack has been lifted aside.
fn Bay.shifted(self, from: Int) -> Bay {
  require 0 <= from < @stacks.size and @stacks[from].size > 0
  spec top = @stacks[from].size - 1
  claim result.stacks.size == @stacks.size
  claim result.stacks[from] == @stacks[from][..top]
  claim result.stacks[@landing(from)] == @stacks[@landing(from)] + [@stacks[from][top]]
  claim every other, stack in @stacks {
    other == from or other == @landing(from) or result.stacks[other] == stack
  }

  claim every box: BoxId { result.copies_of(box) == @copies_of(box) }

  var stacks = @stacks
  blocker = stacks[from].pop() else panic("the stack isn't empty")
  stacks[@landing(from)].push(blocker)
  Bay { stacks }
}

// The bay as it stands before each lift of a turn. Every lift but the last moves a blocker, and the
// last takes the box at this place ashore.
pub fn Bay.stages(self, place: Place) -> List<Bay> {
  require 0 <= place.stack < @stacks.size and 0 <= place.tier < @stacks[place.stack].size
  spec stack = @stacks[place.stack]
  claim result.size == stack.size - place.tier and result[0] == self
  claim every lifts, stage in result {
    stage.stacks.size == @stacks.size and stage.stacks[place.stack] == stack[..stack.size - lifts]
  }

  claim every lifts in 1..result.size { result[lifts] == result[lifts - 1].shifted(place.stack) }

  // From one stage to the next, the shortest other stack gains the blocker, and no other changes.
  claim every lifts in 1..result.size {
    earlier = result[lifts - 1]
    every other, boxes in earlier.stacks {
      gained = if other == earlier.landing(place.stack) { [stack[stack.size - lifts]] } else { [] }
      other == place.stack or result[lifts].stacks[other] == boxes + gained
    }
  }

  claim every stage in result {
    every box: BoxId { stage.copies_of(box) == @copies_of(box) }
  }

  var stages: List<Bay> = [self]
  for lifts in 0..@stacks[place.stack].size - 1 - place.tier {
    stages.push(stages[lifts].shifted(place.stack))
  }

  stages
}

// The bay once this box has been dug out and taken ashore, or none if it isn't aboard.
pub fn Bay.without(self, box: BoxId) -> Bay? {
  claim (result is none) == (@place_of(box) is none)

  // The bay is as the last stage had it, but for the top of that box's stack.
  claim if result is some(after) and @place_of(box) is some(place) {
    @stages(place).last() is some(dug)
      and after.stacks.size == dug.stacks.size
      and every at, stack in dug.stacks {
        after.stacks[at] == if at == place.stack { stack[..place.tier] } else { stack[..] }
      }
  }

  // That box leaves, and no other is lost or doubled.
  claim if result is some(after) {
    every other: BoxId {
      after.copies_of(other) == @copies_of(other) - (if other == box { 1 } else { 0 })
    }
  }

  place = try @place_of(box)
  var stages = @stages(place)
  var after = stages.pop() else panic("a turn has at least one lift")
  _ = after.stacks[place.stack].pop()
  after
}

// The boxes that have exactly this many on top of them, from left to right.
pub fn Bay.buried_under(self, blockers: Int) -> List<BoxId> {
  claim every box: BoxId {
    if @blockers(box) == blockers { result.has(box) }
  }

  var boxes = List<BoxId>()
  for at, stack in @stacks {
    invariant every seen in @stacks[..at] {
      if 0 <= blockers < seen.size { boxes.has(seen[seen.size - 1 - blockers]) }
    }

    if 0 <= blockers < stack.size { boxes.push(stack[stack.size - 1 - blockers]) }
  }

  boxes
}
