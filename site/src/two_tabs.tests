// Tabs share what's saved. A save is unheard if the news of it hasn't yet reached this tab.
import test_tabs { css, open_tab, wait }

import ./damage { job_is_lost, open_with_save, save_around, warning }
import ./playing {
  ashore, barge, box_in, coaster, notes, open_still_tab, pick, press_all, press_number, radio,
  stacks_in, tally, write,
}
import ./saved_work {
  dry_runs, is_saved, jams, put_save, put_unheard_save, save_of, saved_text, start_afresh,
}

with test_tabs

test "two tabs share a job's sheet, and Undo in one never erases the other's work" {
  (first, second) = (open_tab("/"), open_tab("/"))
  write(first, "B", 1)
  wait(100ms)
  write(second, "F", 3)
  wait(100ms)
  expect tally(first) == "BHFJ....." and first.is_disabled("Undo")
  write(first, "C", 5)
  first.click("Undo")
  expect tally(first) == "BHFJ....." and first.is_disabled("Undo")
}

test "the keys for Undo and Redo don't erase another tab's work" {
  (first, second) = (open_tab("/"), open_tab("/"))
  write(first, "B", 1)
  write(first, "D", 9)
  first.click("Undo")
  write(second, "F", 3)
  wait(100ms)
  first.press_in(box_in("#plan", "D"), each("ctrl+z", "ctrl+shift+z"))
  expect tally(first) == "BHFJ....."
}

test "work on another job in another tab leaves this one alone" {
  (first, second) = (open_tab("/"), open_tab(coaster))
  write(first, "B", 1)
  write(second, "C", 1)
  wait(100ms)
  expect tally(first) == "BH.J....." and first.is_enabled("Undo")
}

test "two tabs that write at the same moment both keep their work" {
  (address, letter, number, expected) = each(
    (coaster, "C", 1, ("BH.J.....", "CL.D...HB..E")),
    ("/", "F", 3, ("BHFJ.....", "BHFJ.....")),
  )
  (first, second) = (open_tab(barge), open_tab(address))
  pick(first, "B")
  pick(second, letter)
  press_number(first, 1)
  press_number(second, number)
  wait(100ms)
  expect (tally(first), tally(second)) == expected
}

test "two tabs that chalk at the same moment both keep their work, and Undo erases neither's" {
  (first, second) = (open_tab("/"), open_tab("/"))
  press_all(first, ", a")
  press_all(second, ", c")
  press_number(first, 7)
  press_number(second, 5)
  wait(100ms)
  first.press("ctrl+z")
  expect [first, second].map(tally) == [".H.Jc.a..", ".H.Jc.a.."]
}

test "two tabs come to show the same dry run" {
  first = open_still_tab("/")
  press_all(first, ", a 1")
  expect tally(first) == "aH.J....."
  expect radio(first)
    .starts_with("The dry run jams on turn 2. H has 2 boxes on top, but the tally calls for 1.")
  second = open_still_tab("/")
  press_all(second, ", b 1")
  for tab in [first, second] {
    wait(100ms)
    expect (ashore(tab), tally(tab)) == ("2 of 9 ashore", "bH.J.....")
    expect stacks_in(tab, "#frame-3") == "GDAE||JFC"
    expect radio(tab).starts_with("Which box is number 3?")
  }

  expect jams(first, "barge-1") == 0 and dry_runs(first, "barge-1") == 1
}

test "a number rubs out the note that another tab has only just pencilled, and leaves its others" {
  (first, second) = (open_tab("/"), open_tab("/"))
  press_all(first, ". a")
  press_all(second, "b")
  for number in [7, 1] { press_number(first, number) }
  press_number(second, 1)
  wait(100ms)
  for tab in [first, second] { expect notes(tab) == ["Box A, maybe 7"] }
  second.click("Undo")
  wait(100ms)
  for tab in [first, second] { expect notes(tab) == ["Box A, maybe 1, 7"] }
}

test "two tabs that write at the same moment beside a damaged job keep their work and its text" {
  damaged = `{"jams": "x"}`
  first = open_with_save(save_around(damaged), "/?ship=barge&job=2")
  (second, third) = (open_still_tab("/?ship=freighter&job=1"), open_still_tab(coaster))
  for tab in [first, second] { tab.click("Hint") }
  tallies = [first, second].map(tally)
  for tab in [first, second] { tab.reload() }
  expect [first, second].map(tally) == tallies and is_saved(first, damaged)
  expect warning(third) == job_is_lost

  first.visit(coaster)
  write(first, "C", 1)
  wait(100ms)
  expect (tally(third), warning(third)) == ("CL.D...HB..E", "")
}

test "a change keeps what another tab has saved, even if this one hasn't heard of it yet" {
  (button, expected) = each(
    (css("#number-3"), "BHFJ....D"),
    ("Make F number 1", "FH.J....D"),
    ("Hint", "BH.J....D"),
    ("Rub out", "BH.J....D"),
    ("Undo", "BH.J..F.D"),
    ("Redo", "BH.J..F.D"),
  )
  tab = open_tab(barge)
  write(tab, "F", 7)
  press_number(tab, 8)
  tab.click("Undo")

  // The other tab has made B number 1 and D number 9, and has started on a second job.
  unheard = """
    \{"records": \{"barge-1": \{"numbering": [1, 7, null, 8, null, null, 5, null, 3]},
    "coaster-3": \{"numbering": [2]}}}
    """
  put_unheard_save(tab, unheard)
  tab.click(button)
  expect tally(tab) == expected
  expect tally(open_tab(coaster)) == "CL.D...HB..E"
}

test "writing a number that another tab has already written doesn't rub it out" {
  tab = open_tab(barge)
  put_unheard_save(tab, save_of("barge-1", `{"numbering": [1]}`))
  write(tab, "B", 1)
  expect tally(tab) == "BH.J....."
}

test "a change that another tab has already made, unheard, leaves the sheet as that tab has it" {
  set_time_limit(120s)
  tab = open_still_tab("/")

  // These leave A picked, with no marks, a note, a number, and a number over its note.
  start = each("a", ". a 7 .", "a 7", ". a 7 . 7")
  for (tool, button) in [
    ("Ink", css("#number-7")),
    ("Pencil", css("#number-7")),
    ("Ink", "Make A number 1"),
    ("Ink", "Rub out"),
    ("Ink", "Clear the sheet"),
  ] {
    start_afresh(tab)
    for press in "d 9 {start}".words() { tab.press(press) }
    tab.click(tool)
    before = saved_text(tab)
    tab.click(button)
    (after, marks) = (saved_text(tab), tab.texts(css("#plan .box")))

    put_save(tab, before)
    put_unheard_save(tab, after)
    tab.click(button)
    expect (tool, button, tab.texts(css("#plan .box"))) == (tool, button, marks)
  }
}

test "undoing a clear brings back what another tab had saved, even if this one hadn't heard of it" {
  tab = open_tab("/")
  write(tab, "D", 9)
  put_unheard_save(
    tab,
    save_of("barge-1", `{"numbering": [1, 7, null, 8, null, null, null, null, 3]}`),
  )
  tab.click("Clear the sheet")
  tab.click("Undo")
  expect tally(tab) == "BH.J....D"
}

test "a press doesn't take off a mark that another tab has made, unheard" {
  (part, button, expected) = each(
    (`{"chalk": [0]}`, css("#number-1"), "aH.J....."),
    (`{"numbering": [0]}`, css("#number-1"), "AH.J....."),
    (`{"chalk": [0]}`, "Rub out", "aH.J....."),
    (`{"numbering": [null, 7, null, 8, null, null, 0]}`, "Rub out", ".H.J..A.."),
  )
  tab = open_tab("/")
  press_all(tab, ", a 7")
  put_unheard_save(tab, save_of("barge-1", part))
  tab.click(button)
  expect tally(tab) == expected
}

test "repeating a number that another tab has given, unheard, leaves the notes pencilled since" {
  tab = open_tab("/")
  pick(tab, "B")
  saved = save_of("barge-1", `{"numbering": [1], "notes": [[0,6]]}`)
  put_unheard_save(tab, saved)
  tab.click(each("Make B number 1", css("#number-1")))
  expect tally(tab) == "BH.J....." and notes(tab) == ["Box A, maybe 1, 7"]
}

test "no box that's ashore is pencilled, even if it's another tab that has sent it, unheard" {
  tab = open_tab("/")
  press_all(tab, ". b")
  saved = save_of("barge-1", `{"numbering": [1]}`)
  if each(true, false) { put_save(tab, saved) } else { put_unheard_save(tab, saved) }
  tab.press("enter")
  expect tally(tab) == "BH.J....." and tab.is_disabled("Pick number 3")
  expect saved_text(tab) == saved
}

test "chalk can't be inked in while the ink jams, or if another tab has jammed it, unheard" {
  tab = open_still_tab("/")
  press_all(tab, "g 1 , d 9")
  expect tab.is_disabled("Ink it in")
  press_all(tab, "g backspace b 1")
  unheard = save_of("barge-1", `{"chalk": [0]}`)
  put_unheard_save(tab, unheard)
  tab.click("Ink it in")
  expect tally(tab) == "aH.J....." and saved_text(tab) == unheard
}

test "wiping keeps the ink that another tab has written, unheard" {
  tab = open_still_tab("/")
  press_all(tab, ", b 1 d 9")
  put_unheard_save(tab, save_of("barge-1", `{"numbering": [1], "chalk": [null, null, 5]}`))
  tab.click("Wipe chalk")
  expect tally(tab) == "BH.J....."
}

test "Enter gives the number that the player saw was next, if they saw that the box lacked it" {
  // The other tab's sheet has just D, as 9. This tab only takes that in if it has a mark to make.
  (keys, expected) = each(
    ("b 1 f", ".HFJ....D"),
    ("b 7 ,", "bH.J....D"),
    ("b 1", "BH.J....."),
    ("g 1", "GH.J....."),
    ("h", ".H.J....."),
  )
  tab = open_tab(barge)
  press_all(tab, keys)
  part = `{"numbering": [null, 7, null, 8, null, null, null, null, 3]}`
  put_unheard_save(tab, save_of("barge-1", part))
  tab.press("enter")
  expect tally(tab) == expected
}
