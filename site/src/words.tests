import ./rules/hint { Rival }

expect note_lines([]).is_empty()
expect note_lines([2, 3]) == ["3,4"]
expect note_lines([0, 1, 2, 3, 9]) == ["1–4", "10"]
expect note_lines([0, 2, 4, 6, 8, 10, 12, 13]) == ["1,3,5", "7,9,11", "13,14"]

expect explain(:write(5, 2, [])) == "F is number 3, as no other box fits that turn."

expect explain(:write(5, 2, [Rival { box: 0, jam_turn: 5 }, Rival { box: 8, jam_turn: 3 }]))
  == "F is number 3, as A or J would jam the crane by turn 6."
