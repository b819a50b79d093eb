import test_tabs { css, open_tab }

import ./playing { box_in, marks_on, radio, solve, stacks_in, write }

with test_tabs

test "the strip has the bay before each turn, as worked out by hand" {
  tab = open_tab("/")
  solve(tab)
  expect List.filled_by(9, turn => stacks_in(tab, "#frame-{turn + 1}")) == [
    "GDA|HEB|JFC", "GDA|HE|JFC", "GDAE||JFC", "GDAE|C|J", "GDAE|C|", "GDAE||", "|ED|A", "|ED|",
    "D||",
  ]
  expect tab.texts(css("#strip p")) == [
    "B leaves",
    "E off, H leaves",
    "C off, F leaves",
    "J leaves",
    "C leaves",
    "E, A, D off, G leaves",
    "A leaves",
    "D off, E leaves",
    "D leaves",
  ]
  expect radio(tab) == "The tally agrees. Every box is ashore, in its proper order."
}

test "the strip marks where each blocker lands, and which box leaves" {
  tab = open_tab("/")
  write(tab, "B", 1)
  expect tab.texts(css("#frame-2 .ghost-box")) == ["E"]
  expect tab.attribute(css("#frame-2 .ghost-box"), "transform") == "translate(0 -256)"
  expect tab.attribute(css("#frame-2 .leaving"), "transform") == "translate(200 -58)"
}

test "the replay goes as far as the numbers do, labels included, and no further" {
  tab = open_tab("/")
  write(tab, "C", 5)
  expect tab.count(css("#strip .bay")) == 1
  expect radio(tab)
    == "Which box is number 1? The tally says it had nothing on top when its turn came."
  write(tab, "B", 1)
  expect tab.count(css("#strip .bay")) == 3
  expect radio(tab)
    == "Which box is number 3? The tally says it had 1 box on top when its turn came."
  write(tab, "F", 3)
  expect tab.count(css("#strip .bay")) == 6
}

test "a number that doesn't match the log jams the crane" {
  tab = open_tab("/")
  write(tab, "G", 1)
  expect radio(tab) == "Jammed on turn 1. G has 2 boxes on top, but the tally calls for 0."
  expect tab.texts(css("#strip .jam p")) == ["G doesn't tally"]
  write(tab, "A", 1)
  expect radio(tab)
    == "Jammed on turn 2. H has 2 boxes on top, but the tally calls for 1. Its label is right, so an earlier number is wrong."
}

test "a wrong number can leave no box for a later turn" {
  tab = open_tab("/")
  for (letter, number) in [("B", 1), ("F", 3), ("E", 5)] { write(tab, letter, number) }
  expect radio(tab)
    == "Jammed on turn 6. No unlabelled box has 3 boxes on top, so an earlier number is wrong."
}

test "a moved box keeps its notes and its highlight in every frame, and can be picked in any" {
  tab = open_tab("/")
  write(tab, "B", 1)
  tab.click("Pencil")
  tab.click(box_in("#frame-3", "E"))
  tab.click(css("#number-5"))
  tab.click(css("#number-8"))
  for drawing in ["#plan", "#frame-1", "#frame-2", "#frame-3"] {
    expect marks_on(tab, drawing, "E") == "5,8"
    expect tab.texts(css("{drawing} [aria-pressed=true] .letter")) == ["E"]
  }
}

test "every frame has its turn's strokes, and the tally marks where the crane has stopped" {
  tab = open_tab("/")
  write(tab, "B", 1)
  strokes =
    List.filled_by(9, turn => tab.count(css("#strip li:nth-child({turn + 1}) .strokes path")))
  expect strokes == [0, 1, 1, 0, 0, 3, 0, 1, 0]
  expect tab.texts(css("#strip li:nth-child(4) p")) == ["J to go"]
  expect tab.texts(css("#tally .next .turn")) == ["3"] and tab.count(css("#tally .jam")) == 0
  write(tab, "A", 3)
  expect tab.texts(css("#tally .jam .turn")) == ["4"]
}
