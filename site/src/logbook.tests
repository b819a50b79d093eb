import test_tabs { css, open_tab, wait }

import ./playing {
  ashore, barge, box_in, certificate, coaster, marks_on, open_still_tab, pick, press_number, solve,
  stacks_in, tally, write,
}
import ./saved_work {
  put_save, put_unheard_save, reload_with_save, save_of, saved_text, start_afresh,
}

with test_tabs

test "numbers and notes are still there after a reload, with the crane where they left it" {
  tab = open_tab("/")
  write(tab, "B", 1)
  tab.click("Pencil")
  write(tab, "E", 8)
  tab.reload()
  expect tally(tab) == "BH.J....." and marks_on(tab, "#plan", "E") == "8"
  expect stacks_in(tab, "#aboard") == "GDAE||JFC"
}

test "each job has its own sheet and its own history" {
  tab = open_tab("/")
  write(tab, "B", 1)
  tab.click("Next job")
  expect tab.texts(css("#job")) == ["Job 2"] and tally(tab) == ".H..C.A.."
  expect tab.is_disabled("Undo") and ashore(tab) == "0 of 9 ashore"
  tab.back()
  expect tally(tab) == "BH.J....."
}

test "an address names a job, and one that names none opens the latest that was worked on" {
  tab = open_tab(coaster)
  expect tab.title() == "Coaster job 3 · The Crane Driver's Tally" and tally(tab) == ".L.D...HB..E"
  write(tab, "C", 1)
  tab.visit(each("/", "/?ship=canoe&job=1", "/?ship=barge&job=-4"))
  expect tally(tab) == "CL.D...HB..E"
}

test "the address of a job that was resumed opens the same job for a friend" {
  tab = open_tab(coaster)
  write(tab, "C", 1)
  tab.visit("/")
  expect open_tab(tab.address(), browser: "friend").title()
    == "Coaster job 3 · The Crane Driver's Tally"
}

test "however a job was reached, the address names it, so a reload or Back returns to it" {
  tab = open_still_tab(coaster)
  write(tab, "C", 1)
  tab.click("Previous job")
  (address, job) = each(
    ("/", "coaster&job=3"),
    ("/?ship=barge", "coaster&job=3"),
    ("/?job=5", "coaster&job=3"),
    ("/?ship=canoe&job=1", "coaster&job=3"),
    ("/?ship=barge&job=10000", "coaster&job=3"),
    ("/?ship=barge&job=5", "barge&job=5"),
  )
  tab.visit(address)
  expect tab.address() == "/?ship={job}"
  title = tab.title()

  // The next job becomes the latest that was worked on.
  tab.click("Next job")
  tab.click("Hint")
  tab.back()
  tab.reload()
  expect tab.title() == title

  // Naming the job has added no step to the history.
  tab.back()
  expect tab.address() == "/?ship=coaster&job=2"
}

test "a link to any ship's last job still shows the labels that it was released with" {
  (ship, labels) = each(
    ("barge", ".B.E..J.."),
    ("coaster", "LM..KD..C..."),
    ("freighter", ".N.A...CH...L..M"),
    ("leviathan", ".G.L...VBH..K.F..M.C"),
  )
  expect tally(open_tab("/?ship={ship}&job=9999")) == labels
}

test "a sheet that the first release saved opens on the same job, with its marks on the same boxes" {
  tab = open_tab("/")
  put_save(tab, """
    \{"records": \{"leviathan-1": \{"numbering": [19, 14, 3], "notes": [[], [5, 9]], "jams": 0,
    "hints": 0, "is_solved": false}}, "latest": \{"ship": "leviathan", "number": 1}}
    """)
  tab.visit("/")
  expect tally(tab) == "VQD.P.CKM....U.AS..." and marks_on(tab, "#plan", "B") == "6,10"
  expect ashore(tab) == "3 of 20 ashore"
}

test "a solved job is counted, stays solved, and is passed over on coming back to its ship" {
  tab = open_tab("/")
  solve(tab)
  tab.click("Clear the sheet")
  expect tab.texts(css(".ships small")) == ["1 solved", "12 boxes", "16 boxes", "20 boxes"]
  tab.click(css(".ships a", showing: "Coaster"))
  tab.click(css(".ships a", showing: "Barge"))
  expect tab.texts(css("#job")) == ["Job 2"]
}

test "a job that has only been begun isn't counted as solved" {
  tab = open_tab("/")
  write(tab, "B", 1)
  expect tab.texts(css(".ships small")) == ["9 boxes", "12 boxes", "16 boxes", "20 boxes"]
}

test "two tabs share a job's sheet, and Undo in one never erases the other's work" {
  (first, second) = (open_tab("/"), open_tab("/"))
  write(first, "B", 1)
  wait(100ms)
  write(second, "F", 3)
  wait(100ms)
  expect tally(first) == "BHFJ....." and first.is_disabled("Undo")
  write(first, "C", 5)
  first.click("Undo")
  expect tally(first) == "BHFJ....." and first.is_disabled("Undo")
}

test "two tabs that write at the same moment both keep their work" {
  (address, letter, number, expected) = each(
    (coaster, "C", 1, ("BH.J.....", "CL.D...HB..E")),
    ("/", "F", 3, ("BHFJ.....", "BHFJ.....")),
  )
  (first, second) = (open_tab(barge), open_tab(address))
  pick(first, "B")
  pick(second, letter)
  press_number(first, 1)
  press_number(second, number)
  wait(100ms)
  expect (tally(first), tally(second)) == expected
}

test "a change keeps what another tab has saved, even if this one hasn't heard of it yet" {
  (button, expected) = each(
    (css("#number-3"), "BHFJ....D"),
    ("Make F number 1", "FH.J....D"),
    ("Hint", "BH.J....D"),
    ("Rub out", "BH.J....D"),
    ("Undo", "BH.J..F.D"),
    ("Redo", "BH.J..F.D"),
  )
  tab = open_tab(barge)
  write(tab, "F", 7)
  press_number(tab, 8)
  tab.click("Undo")

  // The other tab has made B number 1 and D number 9, and has started on a second job.
  unheard = """
    \{"records": \{"barge-1": \{"numbering": [1, 7, null, 8, null, null, 5, null, 3]},
    "coaster-3": \{"numbering": [2]}}}
    """
  put_unheard_save(tab, unheard)
  tab.click(button)
  expect tally(tab) == expected
  expect tally(open_tab(coaster)) == "CL.D...HB..E"
}

test "writing a number that another tab has already written doesn't rub it out" {
  tab = open_tab(barge)
  put_unheard_save(tab, save_of("barge-1", `{"numbering": [1]}`))
  write(tab, "B", 1)
  expect tally(tab) == "BH.J....."
}

test "a change that another tab has already made, unheard, leaves the sheet as that tab has it" {
  set_time_limit(120s)
  tab = open_still_tab("/")

  // These leave A picked, with no marks, a note, a number, and a number over its note.
  start = each("a", ". a 7 .", "a 7", ". a 7 . 7")
  for (tool, button) in [
    ("Ink", css("#number-7")),
    ("Pencil", css("#number-7")),
    ("Ink", "Make A number 1"),
    ("Ink", "Rub out"),
    ("Ink", "Clear the sheet"),
  ] {
    start_afresh(tab)
    for press in "d 9 {start}".words() { tab.press(press) }
    tab.click(tool)
    before = saved_text(tab)
    tab.click(button)
    (after, marks) = (saved_text(tab), tab.texts(css("#plan .box")))

    put_save(tab, before)
    put_unheard_save(tab, after)
    tab.click(button)
    expect (tool, button, tab.texts(css("#plan .box"))) == (tool, button, marks)
  }
}

test "undoing a clear brings back what another tab had saved, even if this one hadn't heard of it" {
  tab = open_tab("/")
  write(tab, "D", 9)
  put_unheard_save(
    tab,
    save_of("barge-1", `{"numbering": [1, 7, null, 8, null, null, null, null, 3]}`),
  )
  tab.click("Clear the sheet")
  tab.click("Undo")
  expect tally(tab) == "BH.J....D"
}

test "the keys for Undo and Redo don't erase another tab's work either" {
  (first, second) = (open_tab("/"), open_tab("/"))
  write(first, "B", 1)
  write(first, "D", 9)
  first.click("Undo")
  write(second, "F", 3)
  wait(100ms)
  first.press_in(box_in("#plan", "D"), each("ctrl+z", "ctrl+shift+z"))
  expect tally(first) == "BHFJ....."
}

test "work on another job in another tab leaves this one alone" {
  (first, second) = (open_tab("/"), open_tab(coaster))
  write(first, "B", 1)
  write(second, "C", 1)
  wait(100ms)
  expect tally(first) == "BH.J....." and first.is_enabled("Undo")
}

test "the game goes on if what's saved is damaged, or nothing can be saved" {
  tab = open_tab("/")
  damaged = each("\{", save_of("barge-1", `{"numbering": [77, 0, 7, 7], "notes": [[-3]]}`))
  reload_with_save(tab, damaged)
  expect tally(tab) == ".H.J....."
  tab.set_storage_full(true)
  write(tab, "B", 1)
  write(tab, "F", 3)
  expect tally(tab) == "BHFJ....."
}

test "a job done without a slip is stamped clean once the crane is through, and leads to the next" {
  tab = open_tab("/")
  solve(tab)
  expect certificate(tab).is_empty()
  tab.click("Skip to the latest turn")
  expect certificate(tab)
    == ["Clean tally", "9 boxes ashore in 15 lifts, with no jams and no hints."]
  tab.click("On to job 2")
  expect tab.texts(css("#job")) == ["Job 2"] and certificate(tab).is_empty()
}

test "jams and hints are counted through Undo and a reload, and only until the job is solved" {
  tab = open_tab("/")
  write(tab, "G", 1)
  for button in ["Undo", "Redo", "Undo"] { tab.click(button) }
  write(tab, "A", 1)
  tab.click("Hint")
  tab.reload()
  solve(tab)
  write(tab, "A", 1)
  tab.click("Undo")
  tab.click("Skip to the latest turn")
  expect certificate(tab) == ["Tally agreed", "9 boxes ashore in 15 lifts, with 2 jams and 1 hint."]
}

test "one jam or any hint spoils a clean tally, and a crane that's already jammed doesn't jam again" {
  (slip, counts) = each(
    ("mismatch", "1 jam and no hints"),
    ("dead end", "1 jam and no hints"),
    ("hints", "no jams and 2 hints"),
  )
  tab = open_tab("/")
  match slip {
    "mismatch" => for letter in ["G", "D"] { write(tab, letter, 1) }
    "dead end" => for (letter, number) in [("B", 1), ("F", 3), ("E", 5)] {
      write(tab, letter, number)
    }
    else => for _ in 0..2 { tab.click("Hint") }
  }

  tab.click("Clear the sheet")
  solve(tab)
  tab.click("Skip to the latest turn")
  expect certificate(tab) == ["Tally agreed", "9 boxes ashore in 15 lifts, with {counts}."]
}
