import test_tabs { BrowserTab, css, wait }

import ./playing { leviathan, notice, open_still_tab, picked, press_all, press_number, tally }

with test_tabs

const pick_first = "Pick a box first, and then its number."

fn times_said(tab: BrowserTab, text: Str) -> Int { tab.screen().split_text(text).list().size - 1 }

fn covers_controls(tab: BrowserTab, text: Str) -> Bool {
  controls = tab.bounding_boxes(css("#tally, #tools"))
  notices = tab.bounding_boxes(css("body *", text: text))
  expect not notices.is_empty()
  notices.any(notice => controls.any(control => notice.overlaps(control)))
}

test "on a phone, three presses with no box picked show one notice, clear of the tally and tools" {
  tab = open_still_tab("/")
  tab.resize(375, 667)
  for _ in 0..3 { press_number(tab, 1) }
  expect (times_said(tab, pick_first), covers_controls(tab, pick_first)) == (1, false)
}

const still_labelled = "Box P still has its label. Pick one that has lost it."

fn is_in_window(tab: BrowserTab, text: Str, width: Int, height: Int) -> Bool {
  tab.bounding_boxes(css("body *", text: text)).all(box => {
    0.0 <= box.x <= F64(width) - box.width and 0.0 <= box.y <= F64(height) - box.height
  })
}

test "at any size and scroll, just the latest notice shows, in sight and clear of the controls" {
  set_time_limit(120s)
  (width, height) =
    each((340, 600), (375, 667), (667, 375), (700, 800), (920, 400), (1366, 650), (1366, 768))
  tab = open_still_tab(leviathan)
  tab.resize(width, height)
  places = tab.bounding_boxes(css("#tally, #tools"))

  // Number 5 is on P's label, so typing it picks P.
  for key in ["3", "3", "5", "3"] { tab.press(key) }
  expect (times_said(tab, pick_first), times_said(tab, still_labelled)) == (0, 1)

  // A notice that moved the controls would make the next press miss.
  expect tab.bounding_boxes(css("#tally, #tools")) == places
  for _ in 0..12 {
    expect not covers_controls(tab, still_labelled)
    expect is_in_window(tab, still_labelled, width, height)
    tab.scroll_by(css("main"), 0.0, 90.0)
    wait(100ms)
  }
}

test "a number that the picked box can't take moves the pick to its box, and a notice says why" {
  (keys, holder, reason) = each(
    ("a 2", "H", "2 is H's label, and a label can't be changed."),
    (". a 4", "J", "4 is J's label, and a label can't be changed."),
    ("h 2", "H", "2 is H's label, and a label can't be changed."),
    ("h 1", "B", "Box H still has its label. Number 1 is on B."),
    ("escape 2", "H", ""),
  )
  tab = open_still_tab("/")
  press_all(tab, "b 1 {keys}")
  expect (picked(tab), notice(tab), tally(tab)) == (holder, reason, "BH.J.....")
}

test "a notice goes five seconds after the last press that raised it" {
  tab = open_still_tab("/")
  press_number(tab, 1)
  wait(4s)
  press_number(tab, 1)
  wait(4s)
  expect times_said(tab, pick_first) == 1
  wait(2s)
  expect times_said(tab, pick_first) == 0
}

test "a save that fails is reported clear of the tally and tools, until one succeeds" {
  unsaved = "Your changes couldn't be saved on this device."
  tab = open_still_tab("/")
  tab.resize(375, 667)
  tab.set_storage_full(true)
  for _ in 0..2 { tab.click("Hint") }
  wait(10s)
  expect (times_said(tab, unsaved), covers_controls(tab, unsaved)) == (1, false)
  tab.set_storage_full(false)
  tab.click("Hint")
  expect times_said(tab, unsaved) == 0
}
