// A click writes a waiting digit and acts on what it was aimed at, however that moves the page.
import test_tabs { BrowserTab, css, wait }

import ./playing {
  box_in, coaster, in_hand, leviathan, notice, open_still_tab, picked, press_all, radio, tally,
}
import ./saved_work { dry_runs, hints, jams, put_save, saved_text }

with test_tabs

// Like a real mouse, this stays still between going down and coming up.
fn click_still(tab: BrowserTab, target: Str) {
  tab.hover(target)
  tab.pointer_down()
  tab.pointer_up()
}

test "a click on Chalk writes a waiting digit and takes up the chalk, though the tools then move" {
  tab = open_still_tab(coaster)
  tab.resize(800, 900)
  press_all(tab, "c 1")
  click_still(tab, "Chalk")
  press_all(tab, "m 3 a 5")
  expect (tally(tab), jams(tab, "coaster-3")) == ("CLmDa..HB..E", 0)
  expect radio(tab).starts_with("The dry run jams on turn 6.")
}

test "in a narrow window, a click on Hint, Pencil or a box writes a waiting digit and then acts" {
  set_time_limit(120s)
  (target, expected) = each(
    ("Hint", ("CLMD...HB..E", 1, "Ink", "M")),
    ("Pencil", ("CL.D...HB..E", 0, "Pencil", "C")),
    (box_in("#plan", "M"), ("CL.D...HB..E", 0, "Ink", "M")),
  )
  tab = open_still_tab(coaster)
  tab.resize(500, 900)
  press_all(tab, "c 1")
  click_still(tab, target)
  expect (tally(tab), hints(tab, "coaster-3"), in_hand(tab), picked(tab)) == expected
}

// Presses the place where the target is now, whatever comes to be there, and even if it's disabled.
// The page mustn't have scrolled.
fn press_at(tab: BrowserTab, target: Str, by_finger: Bool) {
  place = tab.bounding_box(target)
  (x, y) = (place.x + place.width / 2.0, place.y + place.height / 2.0)
  if by_finger {
    tab.finger_down(css("body"), x, y)
    tab.finger_up()
  } else {
    tab.point_at(css("body"), x, y)
    tab.pointer_down()
    tab.pointer_up()
  }
}

// What the page shows and has saved, once the target has been pressed after these keys.
fn outcome(tab: BrowserTab, keys: Str, target: Str, by_finger: Bool) -> (Text, Text?) {
  put_save(tab, none)
  tab.visit(coaster)
  press_all(tab, keys)
  wait(100ms)
  press_at(tab, target, by_finger)
  wait(100ms)
  (tab.screen(), saved_text(tab))
}

// Undo and Rub out aren't here, since they drop the digit, as waiting_digit.tests says.
const tools: List<Text> = ["Pencil", "Redo", "Clear the sheet", "Wipe chalk", "Ink it in", "Hint"]

test "with a digit waiting, any click or tap does what it would have done after Enter" {
  set_time_limit(120s)
  others = ["#radio .primary", "#report", "#number-5", ".transport button:first-child"].map(
    part => css(part)
  ) + [box_in("#plan", "F"), box_in("#aboard", "F"), "How to play"]

  // The sheet's first mark moves all that's below the radio, and wakes buttons that were disabled.
  (width, keys, targets) = each((500, ", c 1", tools), (800, "c 1", others))
  by_finger = each(false, true)
  tab = open_still_tab(coaster)
  tab.resize(width, 1400)
  expect targets.filter(target => {
    outcome(tab, keys, target, by_finger) != outcome(tab, "{keys} enter", target, by_finger)
  }) == []
}

test "a click or a tap picks its box, even if the waiting digit takes that box out of the picture" {
  set_time_limit(120s)
  by_finger = each(false, true)
  tab = open_still_tab(coaster)
  tab.resize(1366, 900)

  // The digit sends the crane back from turn 5 to the start.
  for (drawing, letter) in [("#truck", "D"), ("#aboard", "G"), ("#frame-4", "F")] {
    _ = outcome(tab, "c 1 m 3 k 1", box_in(drawing, letter), by_finger)
    expect (drawing, tally(tab), picked(tab)) == (drawing, "KLMD...HB..E", letter)
  }
}

test "a click on the truck picks the box that was there, and not one that the digit puts there" {
  tab = open_still_tab("/?ship=leviathan&job=4")
  press_all(tab, "! ! ! a 2")
  wait(100ms)
  click_still(tab, box_in("#truck", "C"))
  expect (tally(tab), picked(tab)) == ("VAMTC.LDNQ..HG....P.", "C")
}

test "a right click writes a waiting digit" {
  tab = open_still_tab(coaster)
  press_all(tab, "c 1")
  tab.right_click(css("#report"))
  expect tally(tab) == "CL.D...HB..E"
}

test "the radio's button numbers no box that it didn't name when it was clicked" {
  tab = open_still_tab(coaster)

  // The digit rubs out the number that jammed the crane, which wakes the button.
  _ = outcome(tab, "k 1 enter 1", "Jammed", each(false, true))
  expect (tally(tab), jams(tab, "coaster-3")) == (".L.D...HB..E", 1)
}

test "a click on the radio's button doesn't replace the reason that the waiting digit was refused" {
  tab = open_still_tab(leviathan)
  press_all(tab, "b 2")
  click_still(tab, "Make B number 1")
  expect (notice(tab), picked(tab)) == ("2 is Q's label, and a label can't be changed.", "Q")
}

test "a click on Next job writes a waiting digit on the job that's left, and the next opens afresh" {
  tab = open_still_tab(coaster)
  tab.click("Chalk")
  press_all(tab, "c 1")
  tab.click("Next job")
  expect (tally(tab), in_hand(tab), picked(tab), notice(tab)) == (".H..C.GD.B..", "Ink", "", "")
  tab.click("Previous job")
  expect (tally(tab), dry_runs(tab, "coaster-3")) == ("cL.D...HB..E", 1) and tab.is_disabled("Undo")
}

test "a click on the disabled Ink it in chalks a waiting digit and inks it, in two steps for Undo" {
  tab = open_still_tab(coaster)
  tab.resize(1366, 900)
  tab.click("Chalk")
  press_all(tab, "c 1")
  expect tab.is_disabled("Ink it in")
  press_at(tab, "Ink it in", each(false, true))
  expect (tally(tab), in_hand(tab), dry_runs(tab, "coaster-3")) == ("CL.D...HB..E", "Chalk", 1)
  tab.click("Undo")
  expect tally(tab) == "cL.D...HB..E"
}
