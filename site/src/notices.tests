import test_tabs { BrowserTab, css }

import ./playing { open_still_tab, press_number }

with test_tabs

const pick_first = "Pick a box first, and then its number."

fn times_said(tab: BrowserTab, text: Str) -> Int { tab.screen().split_text(text).list().size - 1 }

fn covers_controls(tab: BrowserTab, text: Str) -> Bool {
  controls = tab.bounding_boxes(css("#tally, #tools"))
  notices = tab.bounding_boxes(css("body *", text: text))
  expect not notices.is_empty()
  notices.any(notice => controls.any(control => notice.overlaps(control)))
}

test "on a phone, three presses with no box picked show one notice, clear of the tally and tools" {
  tab = open_still_tab("/")
  tab.resize(375, 667)
  for _ in 0..3 { press_number(tab, 1) }
  expect (times_said(tab, pick_first), covers_controls(tab, pick_first)) == (1, false)
}
