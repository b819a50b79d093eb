// A digit that could begin a longer number waits. clicks.tests has what a click then does.
import random
import test_tabs { BrowserTab, css, open_tab, role, wait }

import ./playing {
  box_in, coaster, leviathan, notice, open_begun_coaster, open_still_tab, pick, picked, press_all,
  press_number, tally,
}
import ./saved_work { jams, saved_text }

with test_tabs

fn waiting(digit: Int) -> Text { "{digit} is waiting for a second digit. Enter writes it." }

test "a first digit waits for as long as it takes to type the second" {
  tab = open_begun_coaster()
  press_all(tab, "g 1")
  wait(5s)
  expect (tally(tab), notice(tab)) == ("CLMD...HB..E", waiting(1))
  tab.press("0")
  expect (tally(tab), jams(tab, "coaster-3"), notice(tab)) == ("CLMD...HBG.E", 0, "")
}

test "a number that the ship hasn't got is dropped, and so is a digit that's taken back" {
  tab = open_begun_coaster()
  press_all(tab, "g 1 3")
  expect (tally(tab), notice(tab)) == ("CLMD...HB..E", "There's no number 13 on this ship.")
  tab.press("m")
  for key in ["backspace", "escape", "ctrl+z"] {
    tab.press("1")
    expect (tally(tab), notice(tab)) == ("CLMD...HB..E", waiting(1))
    tab.press(key)
    expect (key, tally(tab), picked(tab), notice(tab)) == (key, "CLMD...HB..E", "M", "")
  }

  expect jams(tab, "coaster-3") == 0
}

test "the Undo and Rub out buttons only drop a waiting digit, however they're pressed" {
  set_time_limit(120s)
  how = each("click", "space")
  tab = open_begun_coaster()
  for (keys, button) in [("g 1", "Undo"), ("1", "Rub out"), ("m 1", "Rub out")] {
    press_all(tab, keys)
    if how == "click" { tab.click(button) } else { tab.press_in(button, "space") }
    expect (button, tally(tab), notice(tab), jams(tab, "coaster-3"))
      == (button, "CLMD...HB..E", "", 0)
  }

  // With no digit waiting, they act as usual.
  tab.click("Rub out")
  expect tally(tab) == "CL.D...HB..E"
  tab.click("Undo")
  expect tally(tab) == "CLMD...HB..E"
}

test "the Undo and Rub out buttons drop a digit even when there's nothing to undo or rub out" {
  (keys, button) = each(("g 1", "Undo"), ("1", "Rub out"))
  tab = open_still_tab(coaster)
  expect tab.is_disabled(button)
  press_all(tab, keys)
  tab.click(button)
  expect (tally(tab), notice(tab)) == (".L.D...HB..E", "") and tab.is_disabled(button)

  // The keys still work, though the button that had the focus is disabled.
  press_all(tab, "a 7")
  expect tally(tab) == ".L.D..AHB..E"
}

test "on the leviathan a 2 waits for a second digit, and 21 is dropped" {
  tab = open_still_tab(leviathan)
  press_all(tab, "f 2 1")
  expect tally(tab) == ".Q..P.CKM....U.AS..."
  press_all(tab, "2 0")
  expect tally(tab) == ".Q..P.CKM....U.AS..F"
}

test "a digit waits with the pencil in hand, as it does with ink" {
  tab = open_still_tab(coaster)
  press_all(tab, ". a 1 enter 3 1 1")
  expect tab.name_of(box_in("#plan", "A")) == "Box A, maybe 1, 3, 11"
}

// A player who reads the help, and clicks in the tally each number that a run of keys should write.
type Clicker { tab: BrowserTab, numbers: List<Text>, typed: Text = "" }

fn Clicker.follow(edit self, key: Str) {
  if key.to_int() is not none {
    @typed.add(key)
    if not @numbers.any(number => number != @typed and number.starts_with(@typed)) { @click() }
  } else if @typed != "" and key is "backspace" | "escape" | "ctrl+z" {
    @typed = ""
  } else {
    @click()
    if key != "enter" { @tab.press(key) }
  }
}

fn Clicker.click(edit self) {
  if @numbers.find(@typed) is some(turn) { press_number(@tab, turn + 1) }
  @typed = ""
}

test "at any speed, a run of keys leaves the same marks and jams as clicking its numbers would" {
  set_time_limit(120s)
  (ship, boxes) = each(("barge", 9), ("coaster", 12), ("freighter", 16), ("leviathan", 20))
  address = "/?ship={ship}&job=3"
  tab = open_still_tab(address)
  var clicker = Clicker {
    tab: open_still_tab(address, browser: "clicker"),
    numbers: List.filled_by(boxes, turn => "{turn + 1}"),
  }

  var rng = random.new(u64(boxes))
  digits = "1 1 1 1 2 2 0 0 3 6 7 9".words().list()
  others = "enter enter backspace escape ctrl+z ctrl+shift+z . a c f g z".words().list()
  for _ in 0..80 {
    keys = if rng.below(5) < 3 { digits } else { others }
    key = keys[rng.below(keys.size)]

    // With no digit waiting, what Enter does depends on the focus, which a click moves.
    if key == "enter" and clicker.typed == "" { continue }
    if rng.below(4) == 0 { wait(1s) }
    tab.press(key)
    clicker.follow(key)
    expect (key, saved_text(tab), picked(tab))
      == (key, saved_text(clicker.tab), picked(clicker.tab))
  }
}

test "Enter writes a waiting digit and does nothing else, whichever button has the focus" {
  tab = open_still_tab(coaster)
  for button in ["Hint", "Pencil", "Clear the sheet", css("#number-5"), "Next job"] {
    press_all(tab, "a 7 c")
    tab.press_in(button, "1")
    tab.press("enter")
    expect (button, tally(tab)) == (button, "CL.D..AHB..E")
    expect tab.attribute("Ink", "aria-pressed") == "true"
    tab.click("Clear the sheet")
  }
}

test "Ctrl or ⌘ leaves a digit waiting while it's down, since Undo's key may follow" {
  tab = open_begun_coaster()
  modifier = each("ctrl", "meta")
  tab.press("1")
  tab.key_down(modifier)
  tab.key_repeat(modifier)
  wait(1s)
  expect (tally(tab), notice(tab)) == ("CLMD...HB..E", waiting(1))
  tab.press("z")
  tab.key_up(modifier)
  expect (tally(tab), notice(tab), jams(tab, "coaster-3")) == ("CLMD...HB..E", "", 0)

  // By itself, it's a key like any other.
  press_all(tab, "1 {modifier}")
  expect tally(tab) == "ML.D...HB..E"
}

test "on a keyboard that needs Shift for its digits, letting go of it late changes nothing" {
  tab = open_begun_coaster()
  press_all(tab, "1 shift+backspace 1 shift+escape 1 shift 0")
  expect (tally(tab), jams(tab, "coaster-3")) == ("CL.D...HBM.E", 0)
}

test "Escape drops a waiting digit wherever the pointer rests, and tooltips still show afterward" {
  tab = open_begun_coaster()
  tab.press("1")
  tab.hover("Undo")
  wait(2s)
  tab.press("escape")
  expect (tally(tab), picked(tab), notice(tab)) == ("CLMD...HB..E", "M", "")
  tab.hover("Rub out")
  wait(2s)
  expect tab.texts(role(:tooltip)) == ["Rub out"]
}

test "the first digit of a longer number doesn't take that number from its box" {
  tab = open_tab(coaster)
  press_all(tab, "c 1 a 1 0")
  wait(2s)
  expect tally(tab) == "CL.D...HBA.E"
}

test "the biggest ship's last number can be typed" {
  tab = open_tab(leviathan)
  press_all(tab, "f 2 0")
  expect tally(tab) == ".Q..P.CKM....U.AS..F"
}

test "a lone 1 goes on its own box, whatever ends it" {
  tab = open_tab(coaster)
  press_all(tab, "c 1")
  match each("letter", "enter", "click") {
    "letter" => tab.press("a")
    "enter" => tab.press("enter")
    else => pick(tab, "A")
  }

  expect tally(tab) == "CL.D...HB..E"
}

test "a lone 1 goes on the picked box, even when another has the focus" {
  tab = open_tab(coaster)
  press_all(tab, "c tab 1 {each("enter", "space")}")
  wait(1s)
  expect tally(tab) == "CL.D...HB..E"
}
