// A double click marks no box but the one that took both clicks.
import test_tabs { BoundingBox, BrowserTab, css, wait }

import ./playing { box_in, coaster, open_still_tab, pick, press_all, tally }
import ./saved_work { jams, start_afresh }

with test_tabs

fn open_help(tab: BrowserTab) {
  tab.click("How to play")
  wait(1s)
}

// The open help takes the clicks all round it.
fn double_click_behind_help(tab: BrowserTab, place: BoundingBox) {
  help = tab.bounding_box(css("dialog"))
  (x, y) = (place.x + place.width / 2.0, place.y + place.height / 2.0)
  tab.point_at(css("dialog"), x - help.x, y - help.y)
  tab.double_click(css("dialog"))
}

test "a double click on the help's last button only closes the help" {
  tab = open_still_tab("/")
  tab.resize(1366, each(768, 650))
  press_all(tab, "b 1 f 3 c 5 a")
  open_help(tab)
  tab.scroll_by(css("dialog"), 0.0, 2000.0)
  wait(1s)
  tab.double_click("To the crane")
  expect (tab.count(css("dialog")), tally(tab), jams(tab, "barge-1")) == (0, "BHFJC....", 0)
}

test "a double click outside the help, over a box, only closes it, and the next numbers its box" {
  tab = open_still_tab("/")
  tab.resize(1366, 768)
  pick(tab, "A")
  place = tab.bounding_box(box_in("#plan", "C"))
  open_help(tab)
  double_click_behind_help(tab, place)
  expect (tab.count(css("dialog")), tally(tab), tab.is_disabled("Undo")) == (0, ".H.J.....", true)
  wait(1s)
  tab.double_click(box_in("#plan", "B"))
  expect (tally(tab), jams(tab, "barge-1")) == ("BH.J.....", 0)
}

test "whatever control is behind the help, a double click over it only closes the help" {
  set_time_limit(120s)
  tab = open_still_tab("/")
  tab.resize(1366, 768)
  press_all(tab, ", d 9 , a")
  before = tab.screen()
  places = tab.bounding_boxes(css("#plan .box, #frame-1 .box, #tools button, .entry"))
  open_help(tab)
  help = tab.bounding_box(css("dialog"))
  tab.press("escape")
  for place in places.filter(place => not place.overlaps(help)) {
    open_help(tab)
    double_click_behind_help(tab, place)
    expect (place, tab.screen()) == (place, before)
  }
}

test "when its first click moves the page, a double click marks a box only if that took both" {
  set_time_limit(120s)
  tab = open_still_tab(coaster)
  tab.resize(500, 1400)

  // The digit is the sheet's first mark, which moves the plan up by about half a box.
  var outcomes = Set<Bool>()
  for letter in ["A", "G", "M"] {
    for depth in [0.1, 0.5, 0.9] {
      start_afresh(tab)
      press_all(tab, "c 1")
      box = box_in("#plan", letter)
      (before, page) = (tab.bounding_box(box), css("body"))
      y = before.y + depth * before.height
      tab.point_at(page, before.x + before.width / 2.0, y)
      tab.double_click(page)
      after = tab.bounding_box(box)
      took_both = after.y <= y < after.y + after.height
      outcomes.add(took_both)
      expect (letter, depth, tally(tab))
        == (letter, depth, "CL{if took_both { letter } else { "." }}D...HB..E")
    }
  }

  expect outcomes.size == 2
}

test "a double click that begins on the certificate marks nothing in the next job" {
  tab = open_still_tab("/")
  press_all(tab, "b 1 f 3 c 5 g 6 a 7 e 8 d 9")
  wait(1s)
  tab.double_click("On to job 2")
  expect tab.texts(css("#job")) == ["Job 2"] and tab.is_disabled("Undo")
}

test "a double click marks nothing in a job that has been left" {
  tab = open_still_tab("/?ship=barge&job=2")
  blank = tally(tab)
  tab.click("Previous job")
  tab.double_click(box_in("#plan", "B"))
  expect tally(tab) == "BH.J....."
  tab.click("Next job")
  expect tally(tab) == blank and tab.is_disabled("Clear the sheet")
}
