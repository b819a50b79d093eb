import test_tabs { css, open_tab }

import ./playing {
  Way, box_in, in_hand, make_b_number_1, marks_on, notice, open_begun_coaster, open_still_tab,
  picked, press_all, tally,
}
import ./saved_work { saved_text }

with test_tabs

test "the comma takes up chalk, or ink if chalk is in hand" {
  tab = open_tab("/")
  for (press, tool) in [
    (",", "Chalk"), (",", "Ink"), (".", "Pencil"), (",", "Chalk"), (".", "Pencil"),
  ] {
    tab.press(press)
    expect in_hand(tab) == tool
  }
}

test "with chalk in hand, every way of numbering a box writes chalk" {
  tab = open_tab("/")
  tab.click("Chalk")
  make_b_number_1(tab, each(Way.all))
  expect tally(tab) == "bH.J....."
}

test "chalk moves and comes off as ink does, and gives way to ink" {
  tab = open_tab("/")
  for (keys, expected) in [
    (", a 5", ".H.Ja...."),
    ("c 5", ".H.Jc...."),
    ("7", ".H.J..c.."),
    ("7", ".H.J....."),
    ("7 d 9 escape 7 backspace", ".H.J....d"),
    ("ctrl+z , 7", ".H.J..C.d"),
    ("9", ".H.J....C"),
    ("ctrl+z", ".H.J..C.d"),
  ] {
    press_all(tab, keys)
    expect (keys, tally(tab)) == (keys, expected)
  }
}

test "chalk covers a box's notes, and pencilling or Rub out takes it off" {
  tab = open_tab("/")
  press_all(tab, ". a 5 7 , 9")
  expect marks_on(tab, "#plan", "A") == "9"
  (keys, notes) = each(("backspace", "5,7"), (". 5", "5,7"), (". 8", "5,7 8"))
  press_all(tab, keys)
  expect (marks_on(tab, "#plan", "A"), tally(tab)) == (notes, ".H.J.....")
}

test "chalk is told from ink by its shape, and by a screen reader" {
  tab = open_tab("/")
  press_all(tab, "c 5 , a 7")
  for drawing in ["#plan", "#aboard", "#frame-1"] {
    expect tab.texts(css("{drawing} .chalk")) == ["7"] and tab.count(css("{drawing} ellipse")) == 1
    expect tab.name_of(box_in(drawing, "A")) == "Box A, chalked 7"
  }

  expect [5, 7].map(number => tab.name_of(css("#number-{number}")))
    == ["Number 5: 0 moved, box C", "Number 7: 0 moved, box A in chalk"]
}

test "chalk is refused on a box or a number that has a label or ink, and a notice says why" {
  tab = open_begun_coaster()
  saved = saved_text(tab)
  for (keys, holder, reason) in [
    (", a 3", "M", "M has 3 in ink, so that number can't be chalked."),
    ("5", "M", "M has 3 in ink, so that box can't be chalked."),
    ("a 4", "D", "4 is D's label, and a label can't be changed."),
    ("5", "D", "Box D still has its label. Pick one that has lost it."),
    ("h enter", "H", "Box H still has its label. Pick one that has lost it."),
    (", a 2", "L", "2 is L's label, and a label can't be changed."),
  ] {
    press_all(tab, keys)
    expect (picked(tab), notice(tab), tally(tab)) == (holder, reason, "CLMD...HB..E")
  }

  // Nothing was saved, so no dry run was counted.
  expect saved_text(tab) == saved
}

test "Enter and the radio's button don't put chalk over ink" {
  tab = open_still_tab("/")
  press_all(tab, "b 9 , enter")
  expect notice(tab) == "B has 9 in ink, so that box can't be chalked."
  expect tab.is_disabled("Pick number 1")
  press_all(tab, "a 7 b 7")
  expect notice(tab) == "B has 9 in ink, so that box can't be chalked. Number 7 is on A."
  press_all(tab, ", g 1 , c enter")
  expect (picked(tab), notice(tab)) == ("G", "G has 1 in ink, so that number can't be chalked.")
  expect tally(tab) == "GH.J..a.B"
}
