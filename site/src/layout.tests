import json
import test_tabs { BoundingBox, BrowserTab, becomes_true, css, open_blank_tab, open_tab, wait }

import ./playing { leviathan, open_still_tab, press_all, radio, tally }
import ./rules/deal { deal }
import ./rules/ship { Ship }
import ./saved_work { reload_with_save, save_of }

with test_tabs

test "the biggest ship fits a phone, a tablet and a laptop, with the latest frame in view" {
  set_time_limit(120s)
  (width, height) = each((340, 700), (920, 700), (1366, 768))
  tab = open_tab(leviathan)
  tab.resize(width, height)
  for _ in 0..4 { tab.click("Hint") }
  tab.click("Skip to the latest turn")
  expect not tab.overflows_horizontally(css("html"))

  (caption, card) = (tab.bounding_box(css("#frame-1 p")), tab.bounding_box(css("#frame-1")))
  expect caption.y + caption.height <= card.y + card.height

  controls = tab.bounding_box(css(".transport"))
  expect not tab.bounding_boxes(css("#aboard .box")).any(box => box.overlaps(controls))
  expect becomes_true(10s, () => {
    frame = tab.bounding_box(css("#strip .next"))
    0.0 <= frame.x and frame.x + frame.width <= F64(width)
  })
}

// The page hasn't scrolled, and all of these parts are wholly in the window.
fn expect_in_window(tab: BrowserTab, parts: Str, width: F64, height: F64) {
  wait(100ms)
  boxes = tab.bounding_boxes(css(parts))
  expect tab.bounding_box(css("header:has(h1)")).y == 0.0 and not boxes.is_empty()
  expect boxes.filter(box => {
    not (0.0 <= box.x <= width - box.width and 0.0 <= box.y <= height - box.height)
  }) == []
}

const tally_and_tools = "#tally, #tools, #tools button"

test "at 1366 by 650, a dry run's latest frame, the tally and the tools are all in the window" {
  tab = open_still_tab(leviathan)
  tab.resize(1366, 650)
  press_all(tab, ", v 1 d 3")
  expect tally(tab) == "vQd.P.CKM....U.AS..."
  expect_in_window(tab, "#frame-4, {tally_and_tools}", 1366.0, 650.0)
}

test "at 1366 by 650, the strip fits on every ship, from the first turn to the certificate" {
  set_time_limit(120s)
  tab = open_still_tab("/?ship={each("barge", "coaster", "freighter", "leviathan")}&job=1")
  tab.resize(1366, 650)
  for keys in ["", ", g 3 !", "! ! ! ! ! ! ! ! ! ! ! ! ! ! ! ! ! ! ! !"] {
    press_all(tab, keys)
    expect_in_window(tab, "#strip, #strip .next, {tally_and_tools}", 1366.0, 650.0)
  }

  (scene, paper) = (tab.bounding_box(css("#scene")), tab.bounding_box(css("#certificate")))
  expect scene.y <= paper.y and paper.y + paper.height <= scene.y + scene.height
}

test "at 375 by 667, the barge's tally and tools are in the window, whatever the radio says" {
  // Buttons are bigger on a touch screen.
  tab = open_blank_tab()
  if each(false, true) { tab.add_touch_screen() }
  tab.visit("/")
  tab.resize(375, 667)
  for keys in ["", ", b 1", "- a 3 !"] {
    press_all(tab, keys)
    expect_in_window(tab, tally_and_tools, 375.0, 667.0)
  }

  // That's the longest report, and it has a hint under it.
  expect radio(tab)
    .ends_with("Its label is right, so an earlier number is wrong. This jam isn't counted.")
}

fn is_inside(inner: BoundingBox, outer: BoundingBox) -> Bool {
  outer.x <= inner.x <= outer.x + outer.width - inner.width
    and outer.y <= inner.y <= outer.y + outer.height - inner.height
}

// The harbor cuts off whatever leaves it, and the controls are drawn over the certificate.
fn faults_of_certificate(tab: BrowserTab) -> List<Text> {
  (scene, paper) = (tab.bounding_box(css("#scene")), tab.bounding_box(css("#certificate")))
  controls = tab.bounding_box(css(".transport"))
  var faults = List<Text>(), above = List<BoundingBox>()
  if not is_inside(paper, scene) { faults.push("the certificate is cut off") }
  if not is_inside(controls, scene) { faults.push("the controls are cut off") }
  if paper.overlaps(controls) { faults.push("the controls cover the certificate") }
  if tab.overflows_horizontally(css("html")) { faults.push("the page is too wide") }
  for part in [".stamp", "#certificate p", "#certificate a"] {
    place = tab.bounding_box(css(part))
    if not is_inside(place, paper) { faults.push("{part} is off the paper") }
    if above.any(other => other.overlaps(place)) { faults.push("{part} covers a line above") }
    above.push(place)
  }

  faults
}

test "on a short phone, the stamp, its sentence, its link and the replay's controls are all whole" {
  (width, height, first, stamp) =
    each((375, 553, "", "Clean tally"), (320, 568, "a 1", "Tally agreed"))
  tab = open_still_tab("/", has_touch_screen: true)
  tab.resize(width, height)
  press_all(tab, "{first} b 1 f 3 c 5 g 6 a 7 e 8 d 9")
  wait(100ms)
  expect tab.texts(css(".stamp, #certificate a")) == [stamp, "On to job 2"]
  expect faults_of_certificate(tab) == []
}

test "on every ship, from 320 by 553 up, the longest certificate and the controls are all whole" {
  set_time_limit(120s)
  ship = each(Ship.all)
  tab = open_still_tab("/?ship={ship.name}&job=9998", has_touch_screen: each(false, true))
  order = json.encode(deal(ship, 9998).solution.order)
  part = "\{\"numbering\": {order}, \"jams\": 100, \"hints\": 100, \"dry_runs\": 100}"
  reload_with_save(tab, save_of("{ship.name}-9998", part))

  // These widths are on each side of every change of layout.
  var faults = List<Text>()
  for width in [320, 375, 519, 520, 599, 600, 899, 900, 1099, 1100, 1920] {
    for height in [553, 780] {
      tab.resize(width, height)
      faults += faults_of_certificate(tab).map(fault => "at {width} by {height}, {fault}")
    }
  }

  expect faults == []
}
