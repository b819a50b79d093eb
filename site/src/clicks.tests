// A click acts on what it was aimed at, however the page moves.
import test_tabs { BrowserTab, css }

import ./playing { box_in, in_hand, open_still_tab, picked, press_all, radio, saved_count, tally }

with test_tabs

const coaster = "/?ship=coaster&job=3"

// Like a real mouse, this stays still between going down and coming up.
fn click_still(tab: BrowserTab, target: Str) {
  tab.hover(target)
  tab.pointer_down()
  tab.pointer_up()
}

test "a click on Chalk writes a waiting digit and takes up the chalk, though the tools then move" {
  tab = open_still_tab(coaster)
  tab.resize(800, 900)
  press_all(tab, "c 1")
  click_still(tab, "Chalk")
  press_all(tab, "m 3 a 5")
  expect (tally(tab), saved_count(tab, "coaster-3", "jams")) == ("CLmDa..HB..E", 0)
  expect radio(tab).starts_with("The dry run jams on turn 6.")
}

test "so do clicks on Hint, Pencil and a box, in a narrow window" {
  set_time_limit(120s)
  (target, expected) = each(
    ("Hint", ("CLMD...HB..E", 1, "Ink", "M")),
    ("Pencil", ("CL.D...HB..E", 0, "Pencil", "C")),
    (box_in("#plan", "M"), ("CL.D...HB..E", 0, "Ink", "M")),
  )
  tab = open_still_tab(coaster)
  tab.resize(500, 900)
  press_all(tab, "c 1")
  click_still(tab, target)
  expect (tally(tab), saved_count(tab, "coaster-3", "hints"), in_hand(tab), picked(tab)) == expected
}
