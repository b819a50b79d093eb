// The certificate, and the jams, hints and dry runs that it counts.
import test_tabs { css, open_tab, wait }

import ./playing { barge, certificate, open_still_tab, press_all, radio, solve, write }
import ./saved_work { dry_runs }

with test_tabs

test "README.md's example solves barge 1, and the page says what README.md says it does" {
  tab = open_tab(barge)
  tab.set_frame_rate(4)
  for key in "b1f3c5g6a7e8d9".chars { tab.press("{key}") }
  expect radio(tab) == "The tally agrees. Every box is ashore, in its proper order."
  wait(20s)
  expect certificate(tab)
    == ["Clean tally", "9 boxes ashore in 15 lifts, with no jams and no hints."]
}

test "a job done without a slip is stamped clean once the crane is through, and leads to the next" {
  tab = open_tab("/")
  solve(tab)
  expect certificate(tab).is_empty()
  tab.click("Skip to the latest turn")
  expect certificate(tab)
    == ["Clean tally", "9 boxes ashore in 15 lifts, with no jams and no hints."]
  tab.click("On to job 2")
  expect tab.texts(css("#job")) == ["Job 2"] and certificate(tab).is_empty()
}

test "jams and hints are counted through Undo and a reload, and only until the job is solved" {
  tab = open_tab("/")
  write(tab, "G", 1)
  for button in ["Undo", "Redo", "Undo"] { tab.click(button) }
  write(tab, "A", 1)
  tab.click("Hint")
  tab.reload()
  solve(tab)
  write(tab, "A", 1)
  tab.click("Undo")
  tab.click("Skip to the latest turn")
  expect certificate(tab) == ["Tally agreed", "9 boxes ashore in 15 lifts, with 2 jams and 1 hint."]
}

test "one jam or any hint spoils a clean tally, and a crane that's already jammed doesn't jam again" {
  (slip, counts) = each(
    ("mismatch", "1 jam and no hints"),
    ("dead end", "1 jam and no hints"),
    ("hints", "no jams and 2 hints"),
  )
  tab = open_tab("/")
  match slip {
    "mismatch" => for letter in ["G", "D"] { write(tab, letter, 1) }
    "dead end" => for (letter, number) in [("B", 1), ("F", 3), ("E", 5)] {
      write(tab, letter, number)
    }
    else => for _ in 0..2 { tab.click("Hint") }
  }

  tab.click("Clear the sheet")
  solve(tab)
  tab.click("Skip to the latest turn")
  expect certificate(tab) == ["Tally agreed", "9 boxes ashore in 15 lifts, with {counts}."]
}

test "a dry run is counted when a mark puts the first chalk on, and only until the job is solved" {
  tab = open_still_tab("/")
  for (keys, count) in [
    (", a 7", 1),
    ("5 d 9", 1),
    ("ctrl+z ctrl+z ctrl+z ctrl+shift+z", 1),
    ("a 7 7", 2),
    ("- ctrl+z = ctrl+z", 2),
    (", 7 , d 9", 3),
  ] {
    press_all(tab, keys)
    expect (keys, dry_runs(tab, "barge-1")) == (keys, count)
  }

  for button in ["Clear the sheet", "Undo", "Ink", "Clear the sheet"] { tab.click(button) }
  solve(tab)
  press_all(tab, "d backspace , 9 =")
  tab.reload()
  expect certificate(tab)
    == ["Clean tally", "9 boxes ashore in 15 lifts, with no jams, no hints and 3 dry runs."]
}
