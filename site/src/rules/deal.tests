import codec
import sha256

// A second crane, written from the spec and sharing no code with the real one. It tries every box
// on every turn, and returns all of the orders that fit the log and the labels.
fn orders_that_fit(clues: Clues, stacks: List<List<Int>>, gone: List<Int>) -> List<List<Int>> {
  turn = gone.size
  if turn == clues.log.size { return [gone] }

  var orders = List<List<Int>>()
  for from, stack in stacks {
    for box in stack {
      if clues.labels[turn] is some(label) and label != box { continue }
      if clues.labels.find(box) is some(labelled) and labelled != turn { continue }
      var after = stacks
      var moved = 0
      while after[from].pop() is some(top) and top != box {
        others = List.filled_by(after.size, i => i).filter(i => i != from)
        to = others.min_by(i => (after[i].size, i)) else panic("there's another stack")
        after[to].push(top)
        moved += 1
      }

      if moved == clues.log[turn] { orders.append(orders_that_fit(clues, after, gone + [box])) }
    }
  }

  orders
}

test "a search of every order finds the puzzle's own and no other" {
  set_time_limit(120s)
  ship = each(Ship.barge, Ship.coaster, Ship.freighter, Ship.leviathan)
  puzzle = deal(ship, each(1, 2, 3, 9999))
  expect puzzle.size() == ship.boxes()
  expect 2 * puzzle.clues.labels.count(label => label is none) > ship.boxes()
  expect orders_that_fit(puzzle.clues, puzzle.clues.start.stacks, []) == [puzzle.solution.order]
}

test "the first jobs all differ" {
  set_time_limit(120s)
  expect Set.of(List.filled_by(30, n => deal(:barge, n + 1).solution.order)).size == 30
}

// Links and saved sheets name a job by its ship and number alone. This is the quick check that
// those jobs haven't changed, and the scripts in test/ do all of them.
fn digest_of_first_jobs(ship: Ship) -> Text {
  var hash = sha256.Sha256()
  for number in 1..=50 {
    puzzle = deal(ship, number)
    for turn, box in puzzle.solution.order {
      hash.add("{box} {puzzle.clues.log[turn]} {puzzle.clues.labels[turn] is none};")
    }
  }

  codec.hex(hash.digest()[..8])
}

test "each ship's first jobs are still those that were released" {
  set_time_limit(120s)
  expect Ship.all.map(digest_of_first_jobs)
    == ["3e9be9463bff1c76", "119ef098ae6e3319", "d80fbf6e48f5cf94", "c5af232a105b3e61"]
}
