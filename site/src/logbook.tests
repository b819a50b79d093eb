// What's saved comes back after a reload, whichever release saved it.
import test_tabs { css, open_tab }

import ./playing { ashore, marks_on, notes, press_all, stacks_in, tally, write }
import ./saved_work { put_save, reload_with_save, save_of }

with test_tabs

test "numbers and notes are still there after a reload, with the crane where they left it" {
  tab = open_tab("/")
  write(tab, "B", 1)
  tab.click("Pencil")
  write(tab, "E", 8)
  tab.reload()
  expect tally(tab) == "BH.J....." and marks_on(tab, "#plan", "E") == "8"
  expect stacks_in(tab, "#aboard") == "GDAE||JFC"
}

test "a sheet that the first release saved opens on the same job, with its marks on the same boxes" {
  tab = open_tab("/")
  put_save(tab, """
    \{"records": \{"leviathan-1": \{"numbering": [19, 14, 3], "notes": [[], [5, 9]], "jams": 0,
    "hints": 0, "is_solved": false}}, "latest": \{"ship": "leviathan", "number": 1}}
    """)
  tab.visit("/")
  expect tally(tab) == "VQD.P.CKM....U.AS..." and marks_on(tab, "#plan", "B") == "6,10"
  expect ashore(tab) == "3 of 20 ashore"
}

test "chalk is there after a reload, and clearing the sheet clears it" {
  tab = open_tab("/")
  press_all(tab, ". a 5 , 7")
  tab.reload()
  expect tally(tab) == ".H.J..a.."
  press_all(tab, "a backspace")
  expect marks_on(tab, "#plan", "A") == "5"
  press_all(tab, "backspace , 7")
  tab.click("Clear the sheet")
  expect tally(tab) == ".H.J....." and tab.is_disabled("Clear the sheet")
  tab.click("Undo")
  expect tally(tab) == ".H.J..a.."
}

test "saved chalk that clashes with a label or ink is dropped, and the rest opens" {
  tab = open_tab("/")
  reload_with_save(tab, save_of("barge-1", `{"numbering": [1], "chalk": [0,2,1,3,7,6,99]}`))
  expect tally(tab) == "BH.J.g..." and tab.count(css(".trouble")) == 0
}

test "an older save opens with its notes of numbers that are taken" {
  tab = open_tab("/")
  reload_with_save(tab, save_of("barge-1", `{"numbering": [1], "notes": [[0,6], [], [0]]}`))
  expect tally(tab) == "BH.J....." and notes(tab) == ["Box A, maybe 1, 7", "Box C, maybe 1"]
}
