import ./deal { deal }
import ./examples { small_puzzle }
import ./sheet { Sheet }
import ./ship { Ship }

test "a hint gives the next number, with the turn on which each other choice would jam" {
  expect hint_for(small_puzzle(), [none, none, 5, none, none, 1])
    == Hint.write(4, 0, [Rival { box: 3, jam_turn: 1 }])
}

test "a hint points out the earliest mistake before it gives anything away" {
  expect hint_for(small_puzzle(), [none, none, 5, 2, 3, 1]) == Hint.rub_out(2, 3)
}

test "hints alone finish a job from any sheet, and look no further ahead than the ship promises" (
  ship: Ship,
  number: u8,
  guesses: List<(u8, u8)>,
) {
  set_time_limit(120s)
  puzzle = deal(ship, number)
  var sheet = Sheet(puzzle.clues.labels)
  for (box, turn) in guesses {
    sheet.write_in_ink(Int(box) % puzzle.size(), Int(turn) % puzzle.size())
  }

  while hint_for(puzzle, sheet.numbering) is some(hint) {
    match hint {
      :rub_out(box, _) => sheet.rub_out(box)
      :write(box, turn, rivals) => {
        expect rivals.all(rival => turn < rival.jam_turn <= turn + ship.foresight)
        sheet.write_in_ink(box, turn)
      }
    }
  }

  expect sheet.numbering == puzzle.solution.order.map(box => some(box))
}
