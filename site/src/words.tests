import ./rules/hint { Rival }
import ./rules/ship { Ship }

test "no two boxes of a ship have the same letter" {
  boxes = each(Ship.all).boxes()
  expect Set.of(List.filled_by(boxes, box => "{letter(box)}")).size == boxes
}

fn turns_written_in(lines: [Text]) -> List<Int> {
  var turns = List<Int>()
  for line in lines {
    for run in line.split(',') {
      (first, last) = run.cut_text("–")
      from = first.to_int() else panic("a run begins with a number")
      to = (last else first).to_int() else panic("a run ends with a number")
      for number in from..=to { turns.push(number - 1) }
    }
  }

  turns
}

test "any notes are written out in full, on at most three lines" (is_noted: [Bool; 20]) {
  turns = List.filled_by(20, turn => turn).filter(turn => is_noted[turn])
  lines = note_lines(turns)
  expect turns_written_in(lines) == turns and lines.size <= 3
}

// These are as many separate numbers as a box can have.
expect note_lines([0, 1, 3, 4, 6, 7, 9, 10, 12, 13, 15, 16, 18, 19])
  == ["1,2,4,5,7", "8,10,11,13,14", "16,17,19,20"]

expect note_lines([]).is_empty()
expect note_lines([2, 3]) == ["3,4"]
expect note_lines([0, 1, 2, 3, 9]) == ["1–4", "10"]
expect note_lines([0, 2, 4, 6, 8, 10, 12, 13]) == ["1,3,5", "7,9,11", "13,14"]

expect explain(:write(5, 2, [])) == "F is number 3, as no other box fits that turn."

expect explain(:write(5, 2, [Rival { box: 0, jam_turn: 5 }, Rival { box: 8, jam_turn: 3 }]))
  == "F is number 3, as A or J would jam the crane by turn 6."
