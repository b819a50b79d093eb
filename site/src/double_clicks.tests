// A double click marks no box but the one that took both clicks.
import test_tabs { BrowserTab, css, wait }

import ./playing { box_in, open_still_tab, pick, press_all, saved_count, tally }

with test_tabs

fn jams(tab: BrowserTab) -> Int { saved_count(tab, "barge-1", "jams") }

fn open_help(tab: BrowserTab) {
  tab.click("How to play")
  wait(1s)
}

test "a double click on the help's last button only closes it" {
  tab = open_still_tab("/")
  tab.resize(1366, each(768, 650))
  press_all(tab, "b 1 f 3 c 5 a")
  open_help(tab)
  tab.scroll_by(css("dialog"), 0.0, 2000.0)
  wait(1s)
  tab.double_click("To the crane")
  expect (tab.count(css("dialog")), tally(tab), jams(tab)) == (0, "BHFJC....", 0)
}

test "so does a double click outside it, over a box, and the next double click numbers its box" {
  tab = open_still_tab("/")
  tab.resize(1366, 768)
  pick(tab, "A")
  (place, help) = (tab.bounding_box(box_in("#plan", "C")), css("dialog"))
  open_help(tab)
  frame = tab.bounding_box(help)
  tab.point_at(help, place.x + place.width / 2.0 - frame.x, place.y + place.height / 2.0 - frame.y)
  tab.double_click(help)
  expect (tab.count(help), tally(tab), tab.is_disabled("Undo")) == (0, ".H.J.....", true)
  wait(1s)
  tab.double_click(box_in("#plan", "B"))
  expect (tally(tab), jams(tab)) == ("BH.J.....", 0)
}
