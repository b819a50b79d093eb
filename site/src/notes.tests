// Pencil notes, and how a number that's given to a box is rubbed out of the other boxes'.
import json
import test_tabs { open_tab }

import ./playing {
  Way, box_in, coaster, leviathan, make_b_number_1, marks_on, notes, notice, open_begun_coaster,
  open_still_tab, press_all, press_number, radio, tally, write,
}
import ./rules/deal { deal }
import ./saved_work { is_saved, jams, reload_with_save, save_of }
import ./words

with test_tabs

test "pencil notes aren't answers, and come back from under the ink" {
  tab = open_tab("/")
  tab.click("Pencil")
  write(tab, "A", 7)
  press_number(tab, 5)
  expect marks_on(tab, "#plan", "A") == "5,7" and tally(tab) == ".H.J....."
  tab.click("Ink")
  press_number(tab, 9)
  expect marks_on(tab, "#plan", "A") == "9"
  tab.click("Rub out")
  expect marks_on(tab, "#plan", "A") == "5,7"
  tab.click("Rub out")
  expect marks_on(tab, "#plan", "A") == ""
}

test "notes come back when the same number, another box, a hint or Undo takes the ink off them" {
  tab = open_tab("/")
  tab.click("Pencil")
  write(tab, "A", 7)
  tab.click("Ink")
  press_number(tab, 9)
  match each("the same number", "another box", "a hint", "Undo") {
    "the same number" => press_number(tab, 9)
    "another box" => write(tab, "D", 9)
    "a hint" => tab.click("Hint")
    else => tab.click("Undo")
  }

  expect tab.name_of(box_in("#plan", "A")) == "Box A, maybe 7"
}

test "a taken number's notes go in every view, in one step for Undo, and its own box keeps its notes" {
  tab = open_still_tab("/")
  press_all(tab, ". a 1 7 b 1 9 c 1 5 . b 1")
  expect tally(tab) == "BH.J....."
  for drawing in ["#plan", "#aboard", "#frame-1", "#frame-2", "#frame-3"] {
    expect ["A", "C"].map(letter => marks_on(tab, drawing, letter)) == ["7", "5"]
    expect tab.name_of(box_in(drawing, "A")) == "Box A, maybe 7"
  }

  tab.click("Undo")
  expect tally(tab) == ".H.J....."
  expect notes(tab) == ["Box A, maybe 1, 7", "Box B, maybe 1, 9", "Box C, maybe 1, 5"]
  tab.click("Redo")
  tab.reload()
  press_all(tab, "b backspace")
  expect notes(tab) == ["Box A, maybe 7", "Box B, maybe 1, 9", "Box C, maybe 5"]
}

test "every way of inking a number rubs out its notes, and one Undo brings them back" {
  tab = open_tab("/")
  press_all(tab, ". a 1 7 .")
  if each(false, true) { tab.click("Hint") } else { make_b_number_1(tab, each(Way.all)) }
  expect tally(tab) == "BH.J....." and notes(tab) == ["Box A, maybe 7"]
  tab.click("Undo")
  expect tally(tab) == ".H.J....." and notes(tab) == ["Box A, maybe 1, 7"]
}

test "a wrong number rubs out its notes, and they stay gone when a hint rubs it out" {
  tab = open_tab("/")
  press_all(tab, ". a 1 7 b 1 . a 1")
  expect radio(tab).starts_with("Jammed on turn 2.") and jams(tab, "barge-1") == 1
  expect notes(tab) == []
  tab.click("Hint")
  expect tally(tab) == ".H.J....." and notes(tab) == ["Box A, maybe 1, 7"]
}

test "a number rubs out a note of it that's covered by ink, unless that number is refused" {
  tab = open_tab("/")
  press_all(tab, ". a 1 7 . 7 h 1")
  expect notice(tab) == "Box H still has its label. Pick one that has lost it."
  press_all(tab, "a backspace")
  expect notes(tab) == ["Box A, maybe 1, 7"]
  press_all(tab, "7 b 1")
  expect tally(tab) == "BH.J..A.."
  press_all(tab, "a backspace")
  expect notes(tab) == ["Box A, maybe 7"]
}

test "a box that loses its number to another loses its note of it" {
  tab = open_tab("/")
  press_all(tab, ". a 5 7 . 5 c 5")
  expect tally(tab) == ".H.JC...." and notes(tab) == ["Box A, maybe 7"]
}

test "a note of a number that's already taken stays until that number is next given" {
  tab = open_tab("/")
  press_all(tab, "b 1 . a 1 3 7 .")
  expect notes(tab) == ["Box A, maybe 1, 3, 7"]
  tab.double_click(box_in("#plan", "F"))
  expect tally(tab) == "BHFJ....." and notes(tab) == ["Box A, maybe 1, 7"]
  tab.reload()
  expect tally(tab) == "BHFJ....." and notes(tab) == ["Box A, maybe 1, 7"]
  press_all(tab, "b 1")
  expect tally(tab) == ".HFJ....." and notes(tab) == ["Box A, maybe 1, 7"]
  tab.press("1")
  expect tally(tab) == "BHFJ....." and notes(tab) == ["Box A, maybe 7"]
}

test "a dropped number rubs out no notes, and nor does the first digit of a longer one" {
  tab = open_tab(coaster)
  press_all(tab, ". k 1 enter 1 0 1 1 . g 1 3")
  expect notes(tab) == ["Box K, maybe 1, 10, 11"]
  press_all(tab, "1 0")
  expect tally(tab) == ".L.D...HBG.E" and notes(tab) == ["Box K, maybe 1, 11"]
}

test "a hint rubs out the notes for its number, whichever tool is in hand" {
  tab = open_begun_coaster()
  press_all(tab, ". a 5 7 j 5 6 7")
  tab.click(each("Ink", "Pencil", "Chalk"))
  tab.click("Hint")
  expect tally(tab) == "CLMDF..HB..E" and notes(tab) == ["Box A, maybe 7", "Box J, maybe 6, 7"]
}

test "inking in rubs out the notes for each number, and one Undo brings back the chalk and the notes" {
  tab = open_begun_coaster()
  press_all(tab, ", f 5 j 6 . a 5 6 7")
  tab.click("Ink it in")
  expect tally(tab) == "CLMDFJ.HB..E" and notes(tab) == ["Box A, maybe 7"]
  tab.click("Undo")
  expect tally(tab) == "CLMDfj.HB..E" and notes(tab) == ["Box A, maybe 5, 6, 7"]
}

test "boxes that are inked in together lose their notes of each other's numbers, and not of their own" {
  tab = open_begun_coaster()
  press_all(tab, ". f 5 6 7 j 5 6 7 , f 5 j 6 = backspace f backspace")
  expect tally(tab) == "CLMD...HB..E" and notes(tab) == ["Box F, maybe 5, 7", "Box J, maybe 6, 7"]
}

test "chalk rubs out no notes, and nor does an Ink it in that's refused" {
  tab = open_tab("/")
  press_all(tab, ". a 1 7 b 1 , a 1 =")
  expect tally(tab) == "aH.J....." and notes(tab) == ["Box B, maybe 1"]
  press_all(tab, "b 1 -")
  expect tally(tab) == ".H.J....." and notes(tab) == ["Box A, maybe 1, 7", "Box B, maybe 1"]
}

test "a number rubs out a note of it that's covered by chalk" {
  tab = open_tab("/")
  press_all(tab, ". a 1 7 , 7 , b 1 -")
  expect tally(tab) == "BH.J....." and notes(tab) == ["Box A, maybe 7"]
}

test "with every note on a leviathan, inking it all in leaves each box a note of just its own number" {
  puzzle = deal(:leviathan, 1)
  (order, labels) = (puzzle.solution.order, puzzle.clues.labels)
  every_note = json.encode(List.filled(20, List.filled_by(20, turn => turn)))
  part = "\{\"chalk\": {json.encode(order)}, \"notes\": {every_note}}"
  tab = open_still_tab(leviathan)
  reload_with_save(tab, save_of("leviathan-1", part))
  tab.press("=")
  var left = List.filled(20, List<Int>())
  for turn, box in order {
    if labels[turn] is none { left[box].push(turn) }
  }

  expect tally(tab) == order.map(box => "{words.letter(box)}").join("")
  expect is_saved(tab, "\"notes\":{json.encode(left)}")
}
