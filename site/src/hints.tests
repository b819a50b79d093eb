// What a hint writes and says.
import test_tabs { css, open_tab }

import ./playing { open_begun_coaster, press_all, tally, write }
import ./saved_work { dry_runs, hints, jams }

with test_tabs

test "a hint writes the next number and says why, until the next change" {
  tab = open_tab("/")
  tab.click("Hint")
  expect tally(tab) == "BH.J....."
  expect tab.texts(css("#plan [aria-pressed=true] .letter")) == ["B"]
  expect tab.texts(css("#advice"))
    == ["Hint: B is number 1, as A or C would jam the crane by turn 2."]
  write(tab, "F", 3)
  expect tab.count(css("#advice")) == 0
}

test "a hint rubs out a mistake first, and can be undone" {
  tab = open_tab("/")
  write(tab, "D", 7)
  tab.click("Hint")
  expect tab.texts(css("#advice")) == ["Hint: D isn't number 7, so that's rubbed out."]
  expect tally(tab) == ".H.J....."
  tab.click("Undo")
  expect tally(tab) == ".H.J..D.." and tab.count(css("#advice")) == 0
}

test "a hint goes by the ink alone, and replaces only the chalk that's in its way" {
  tab = open_begun_coaster()
  press_all(tab, ", a 5 k 1 1 !")
  expect tab.texts(css("#advice")) == ["Hint: F is number 5, as A would jam the crane by turn 6."]
  expect (tally(tab), hints(tab, "coaster-3"), jams(tab, "coaster-3")) == ("CLMDF..HB.kE", 1, 0)
  press_all(tab, "- j 6")
  expect (tally(tab), dry_runs(tab, "coaster-3")) == ("CLMDFj.HB..E", 2)
}
