import test_tabs { BrowserTab, becomes_true, css, open_blank_tab, open_tab, wait }

import ./playing { ashore, box_in, marks_on, open_still_tab, pick, solve, stacks_in, write }

with test_tabs

test "the crane works through the turns that are known, and then waits" {
  tab = open_tab("/")
  expect stacks_in(tab, "#aboard") == "GDA|HEB|JFC" and ashore(tab) == "0 of 9 ashore"
  write(tab, "B", 1)
  wait(600ms)
  expect tab.texts(css("#lifted .letter")) == ["B"]
  wait(5s)
  expect stacks_in(tab, "#aboard") == "GDAE||JFC" and ashore(tab) == "2 of 9 ashore"
  expect tab.texts(css("#truck .letter")) == ["H"]
}

test "a blocker keeps its notes in the air, and after it lands" {
  tab = open_tab("/")
  tab.click("Pencil")
  write(tab, "E", 8)
  tab.click("Ink")
  write(tab, "B", 1)
  wait(1700ms)
  expect marks_on(tab, "#lifted", "E") == "8"
  wait(3s)
  expect marks_on(tab, "#aboard", "E") == "8"
}

test "rubbing out a number in the middle of a lift puts the boxes back" {
  tab = open_tab("/")
  write(tab, "B", 1)
  wait(1700ms)
  tab.click("Rub out")
  expect stacks_in(tab, "#aboard") == "GDA|HEB|JFC" and tab.count(css("#lifted")) == 0
  tab.click("Undo")
  expect ashore(tab) == "0 of 9 ashore"
  wait(5s)
  expect ashore(tab) == "2 of 9 ashore"
}

test "the replay can be skipped, stepped through and watched again" {
  tab = open_tab("/")
  tab.set_frame_rate(10)
  solve(tab)
  tab.click("Skip to the latest turn")
  expect stacks_in(tab, "#aboard") == "||" and tab.is_disabled("Forward a turn")
  for _ in 0..3 { tab.click("Back a turn") }
  wait(5s)
  expect stacks_in(tab, "#aboard") == "|ED|A"
  tab.click("Forward a turn")
  wait(5s)
  expect stacks_in(tab, "#aboard") == "|ED|"
  tab.click("Watch from the start")
  expect stacks_in(tab, "#aboard") == "GDA|HEB|JFC"
  wait(20s)
  expect ashore(tab) == "9 of 9 ashore"
}

test "a new number sets a held crane going again" {
  tab = open_tab("/")
  write(tab, "B", 1)
  tab.click("Skip to the latest turn")
  tab.click("Back a turn")
  tab.click(box_in("#aboard", "F"))
  tab.click("Make F number 3")
  wait(8s)
  expect ashore(tab) == "4 of 9 ashore"
}

test "with reduced motion, the crane goes straight to the latest turn" {
  tab = open_blank_tab()
  tab.set_reduced_motion(true)
  tab.visit("/")
  pick(tab, "B")
  tab.click("Make B number 1")
  wait(100ms)
  expect ashore(tab) == "2 of 9 ashore"
}

test "a frame of the strip plays just its own turn" {
  tab = open_tab("/")
  tab.set_frame_rate(10)
  solve(tab)
  tab.click("Watch turn 6")
  expect stacks_in(tab, "#aboard") == "GDAE||"
  wait(10s)
  expect stacks_in(tab, "#aboard") == "|ED|A"
}

test "a box is drawn in its place until it's grabbed, and on the truck once it's let go" {
  tab = open_tab("/")
  write(tab, "B", 1)
  wait(200ms)
  expect tab.attribute(box_in("#lifted", "B"), "transform") == "translate(108 -192)"
  expect becomes_true(
    2s,
    () => tab.attribute(css("#lifted .box"), "transform") == "translate(428 -162)",
  )
}

// The count of boxes ashore in the middle of each of the next few seconds.
fn ashore_each_second(tab: BrowserTab, seconds: Int) -> List<Text> {
  List.filled_by(seconds, _ => {
    wait(500ms)
    count = ashore(tab).cut(' ').0
    wait(500ms)
    "{count}"
  })
}

test "with reduced motion, the Watch buttons show each bay in turn" {
  tab = open_still_tab("/")
  write(tab, "B", 1)
  write(tab, "F", 3)
  wait(100ms)
  expect ashore(tab) == "4 of 9 ashore"
  tab.click("Watch from the start")
  expect ashore_each_second(tab, 6) == ["0", "1", "2", "3", "4", "4"]
  tab.click("Watch turn 2")
  expect ashore_each_second(tab, 3) == ["1", "2", "2"]
}

test "with reduced motion, every Watch button holds each of the strip's bays still for a second" {
  set_time_limit(120s)
  tab = open_still_tab("/")
  solve(tab)
  buttons = [("Watch from the start", 0, 9)]
    + List.filled_by(9, turn => ("Watch turn {turn + 1}", turn, turn + 1))
  for (button, from, until) in buttons {
    tab.click(button)
    for second in 0..=until - from + 1 {
      turn = min(from + second, until)
      expected = (button, "{turn} of 9 ashore", stacks_in(tab, "#frame-{turn + 1}"), 0)
      for pause in [300ms, 500ms] {
        wait(pause)
        expect (button, ashore(tab), stacks_in(tab, "#aboard"), tab.count(css("#lifted")))
          == expected
      }

      wait(200ms)
    }
  }
}

test "with reduced motion, a number or another control cuts watching short at once" {
  tab = open_still_tab("/")
  write(tab, "B", 1)
  write(tab, "F", 3)
  for (button, expected) in [
    ("Forward a turn", "2 2"),
    ("Back a turn", "0 0"),
    ("Skip to the latest turn", "4 4"),
    ("Watch turn 3", "2 3"),
    ("Hint", "5 5"),
    ("Undo", "4 4"),
  ] {
    tab.click("Watch from the start")
    wait(1700ms)
    tab.click(button)
    expect (button, ashore_each_second(tab, 2).join(" ")) == (button, expected)
  }
}
