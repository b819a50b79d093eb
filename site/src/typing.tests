import json
import test_tabs { BrowserTab, css, wait }

import ./playing { box_in, open_still_tab, press_all, tally }

with test_tabs

const coaster = "/?ship=coaster&job=3"
const leviathan = "/?ship=leviathan&job=1"

// C is number 1, and M is number 3 and is picked.
fn open_begun_coaster() -> BrowserTab {
  tab = open_still_tab(coaster)
  press_all(tab, "c 1 enter m 3")
  tab
}

fn saved_text(tab: BrowserTab) -> Text { tab.stored(:local, "crane-drivers-tally") else "" }

fn jams(tab: BrowserTab) -> Int {
  json.parse(saved_text(tab)).at("records").at("coaster-3").at("jams").int()
}

fn picked(tab: BrowserTab) -> Text { tab.texts(css("#plan [aria-pressed=true] .letter")).join("") }

fn notice(tab: BrowserTab) -> Text { tab.texts(css("#notice p")).join("") }

fn waiting(digit: Int) -> Text {
  "{digit} is waiting for a second digit. Enter writes it as it is."
}

test "a first digit waits for as long as it takes to type the second" {
  tab = open_begun_coaster()
  press_all(tab, "g 1")
  wait(5s)
  expect (tally(tab), notice(tab)) == ("CLMD...HB..E", waiting(1))
  tab.press("0")
  expect (tally(tab), jams(tab), notice(tab)) == ("CLMD...HBG.E", 0, "")
}

test "a number that the ship hasn't got is dropped, and so is a digit that's taken back" {
  tab = open_begun_coaster()
  press_all(tab, "g 1 3")
  expect (tally(tab), notice(tab)) == ("CLMD...HB..E", "There's no number 13 on this ship.")
  tab.press("m")
  for key in ["backspace", "escape", "ctrl+z"] {
    tab.press("1")
    expect (tally(tab), notice(tab)) == ("CLMD...HB..E", waiting(1))
    tab.press(key)
    expect (key, tally(tab), picked(tab), notice(tab)) == (key, "CLMD...HB..E", "M", "")
  }

  expect jams(tab) == 0
}

test "on the leviathan a 2 waits as well, and 21 is dropped" {
  tab = open_still_tab(leviathan)
  press_all(tab, "f 2 1")
  expect tally(tab) == ".Q..P.CKM....U.AS..."
  press_all(tab, "2 0")
  expect tally(tab) == ".Q..P.CKM....U.AS..F"
}

test "numbers are typed in the same way in pencil" {
  tab = open_still_tab(coaster)
  press_all(tab, ". a 1 enter 3 1 1")
  expect tab.name_of(box_in("#plan", "A")) == "Box A, maybe 1, 3, 11"
}
