// The crane's replay of a job, as far as a numbering takes it.
import ./bay { Bay, BoxId }
import ./clues { Clues, Numbering }

// `order` has the boxes that have left. `bays` has the bay before each of those turns, and then the
// bay as the crane left it.
pub data Replay { order: List<BoxId>, bays: List<Bay> } where bays.size == order.size + 1

pub fn Replay.turns(self) -> Int { @order.size }

pub fn Replay.last_bay(self) -> read Bay { @bays[@order.size] }

pub spec fn Replay.follows(self, clues: Clues) -> Bool {
  @order.size <= clues.log.size
    and @bays[0] == clues.start
    and every turn, box in @order { clues.step(@bays[turn], turn, box) == @bays[turn + 1] }
}

pub fn Replay.of(clues: Clues, numbering: Numbering) -> Replay {
  require numbering.size == clues.log.size
  claim result.follows(clues)

  // The boxes leave in numbered order, and the blockers on each are as many as the log says.
  claim every turn, box in result.order {
    numbering[turn] == box and result.bays[turn].blockers(box) == clues.log[turn]
  }

  // The crane only stops early for a number that's missing, or one that contradicts a clue.
  claim if numbering.get(result.turns()) is some(some(next)) {
    clues.step(result.last_bay(), result.turns(), next) is none
  }

  // If that number goes against no label, it's the log that it contradicts.
  claim if numbering.get(result.turns()) is some(some(next)) {
    result.last_bay().blockers(next) != clues.log[result.turns()]
      or any turn, label in clues.labels {
        label is not none and (label == next) != (turn == result.turns())
      }
  }

  // Each box has either left once or is still aboard.
  claim every box: BoxId {
    result.order.count_of(box) + result.last_bay().copies_of(box) == clues.start.copies_of(box)
  }

  var order = List<BoxId>()
  var bays: List<Bay> = [clues.start]
  for turn, answer in numbering {
    box = answer else break
    after = clues.step(bays[turn], turn, box) else break
    order.push(box)
    bays.push(after)
  }

  Replay { order, bays }
}
