import json { Json }

// The ships, which are the game's levels. A fork is a turn whose own clues leave a choice of boxes,
// so that the player has to look ahead.
pub table Ship | title: Str  | stacks: Int | tiers: Int | foresight: u8 | least_forks: Int {
  barge        | "Barge"     | 3           | 3          | 1             | 3
  coaster      | "Coaster"   | 4           | 3          | 2             | 4
  freighter    | "Freighter" | 4           | 4          | 3             | 6
  leviathan    | "Leviathan" | 5           | 4          | 4             | 8
}

Ship is Json

pub fn Ship.boxes(self) -> Int { @stacks * @tiers }

// The most tiers that a stack can reach. A blocker lands on the shortest of the other stacks, which
// between them hold all but that blocker and the box under it.
pub fn Ship.headroom(self) -> Int { (@boxes() - 2) / (@stacks - 1) + 1 }
