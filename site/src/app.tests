import test_tabs { css, open_tab }

import ./playing { box_in, coaster, marks_on, pick, press_number, tally, write }

with test_tabs

test "a job opens with its starting stacks, its labels and its log" {
  tab = open_tab("/")
  expect tab.texts(css("#plan .letter")).join("") == "GDAHEBJFC"
  expect tab.texts(css("#plan .label")) == ["2", "4"]
  expect marks_on(tab, "#plan", "H") == "2" and tally(tab) == ".H.J....."
  strokes = List.filled_by(9, turn => tab.count(css("#number-{turn + 1} .strokes path")))
  expect strokes == [0, 1, 1, 0, 0, 3, 0, 1, 0]
}

test "a number goes on the picked box, and leaves the box that had it" {
  tab = open_tab("/")
  write(tab, "A", 5)
  expect marks_on(tab, "#plan", "A") == "5" and tally(tab) == ".H.JA...."
  write(tab, "C", 5)
  expect marks_on(tab, "#plan", "A") == "" and tally(tab) == ".H.JC...."
  press_number(tab, 5)
  expect tally(tab) == ".H.J....."
}

test "a number with no box to go on says what to do" {
  tab = open_tab("/")
  press_number(tab, 1)
  expect tab.is_visible("Pick a box first, and then its number.")
  write(tab, "H", 1)
  expect tab.is_visible("Box H still has its label. Pick one that has lost it.")
  expect tally(tab) == ".H.J....." and tab.is_disabled("Undo")
}

test "pressing a number that's on a label finds its box" {
  tab = open_tab("/")
  write(tab, "A", 4)
  expect tab.texts(css("#plan [aria-pressed=true] .letter")) == ["J"]
  expect tally(tab) == ".H.J....."
}

test "every change can be undone and redone, even clearing the sheet" {
  tab = open_tab("/")
  write(tab, "A", 7)
  write(tab, "B", 1)
  tab.click("Clear the sheet")
  expect tally(tab) == ".H.J....."
  tab.click("Undo")
  expect tally(tab) == "BH.J..A.."
  tab.click("Undo")
  expect tally(tab) == ".H.J..A.."
  tab.click("Redo")
  expect tally(tab) == "BH.J..A.."
  pick(tab, "C")
  press_number(tab, 5)
  expect tab.is_disabled("Redo")
}

test "nothing panics when the page is used at random" {
  set_time_limit(120s)
  tab = open_tab(each("/", coaster))
  tab.set_frame_rate(10)
  tab.run_random_steps(60)
}

test "labels, answers and notes are told apart, by eye and by a screen reader" {
  tab = open_tab("/")
  write(tab, "C", 5)
  tab.click("Pencil")
  write(tab, "A", 7)
  press_number(tab, 9)
  expect tab.texts(css("#plan .answer")) == ["5"] and tab.texts(css("#plan .label")) == ["2", "4"]
  expect ["A", "B", "C", "H"].map(letter => tab.name_of(box_in("#plan", letter)))
    == ["Box A, maybe 7, 9", "Box B", "Box C, numbered 5", "Box H, labelled 2"]
  expect tab.texts(css("#tally .noted .turn")) == ["7", "9"]
  expect tab.name_of(css("#number-6")) == "Number 6: 3 moved, no box yet"
}
