// What a hint writes and says.
import test_tabs { css, open_tab }

import ./playing { barge, certificate, in_hand, open_begun_coaster, press_all, tally, write }
import ./saved_work { dry_runs, hints, jams }

with test_tabs

test "a hint writes the next number and says why, until the next change" {
  tab = open_tab("/")
  tab.click("Hint")
  expect tally(tab) == "BH.J....."
  expect tab.texts(css("#plan [aria-pressed=true] .letter")) == ["B"]
  expect tab.texts(css("#advice"))
    == ["Hint: B is number 1, as A or C would jam the crane by turn 2."]
  write(tab, "F", 3)
  expect tab.count(css("#advice")) == 0
}

test "a hint rubs out a mistake first, and can be undone" {
  tab = open_tab("/")
  write(tab, "D", 7)
  tab.click("Hint")
  expect tab.texts(css("#advice")) == ["Hint: D isn't number 7, so that's rubbed out."]
  expect tally(tab) == ".H.J....."
  tab.click("Undo")
  expect tally(tab) == ".H.J..D.." and tab.count(css("#advice")) == 0
}

test "a hint goes by the ink alone, and replaces only the chalk that's in its way" {
  tab = open_begun_coaster()
  press_all(tab, ", a 5 k 1 1 !")
  expect tab.texts(css("#advice")) == ["Hint: F is number 5, as A would jam the crane by turn 6."]
  expect (tally(tab), hints(tab, "coaster-3"), jams(tab, "coaster-3")) == ("CLMDF..HB.kE", 1, 0)
  press_all(tab, "- j 6")
  expect (tally(tab), dry_runs(tab, "coaster-3")) == ("CLMDFj.HB..E", 2)
}

test "Redo doesn't bring back or count a hint, and the one that solves a job is the last counted" {
  tab = open_tab(barge)
  for button in ["Hint", "Undo", "Redo"] { tab.click(button) }
  expect tally(tab) == "BH.J....." and tab.count(css("#advice")) == 0
  press_all(tab, "f 3 c 5 g 6 a 7 e 8")
  for keys in ["", "d backspace"] {
    press_all(tab, keys)
    tab.click("Hint")
    tab.click("Skip to the latest turn")
    expect certificate(tab)
      == ["Tally agreed", "9 boxes ashore in 15 lifts, with no jams and 2 hints."]
  }
}

test "a hint still writes ink once a dry run has brought every box ashore" {
  tab = open_tab(barge)
  tab.click("Chalk")
  press_all(tab, "b 1 f 3 c 5 g 6 a 7 e 8 d 9")
  expect tally(tab) == "bHfJcgaed" and tab.texts(css("#radio button")) == ["Hint"]
  tab.click("Hint")
  expect (tally(tab), in_hand(tab)) == ("BHfJcgaed", "Chalk")
  tab.click("Ink it in")
  tab.click("Skip to the latest turn")
  expect certificate(tab)
    == ["Tally agreed", "9 boxes ashore in 15 lifts, with no jams, 1 hint and 1 dry run."]
}
