import test_tabs { BrowserTab, css, open_tab, wait }

import ./playing {
  ashore, barge, box_in, coaster, marks_on, notice, open_still_tab, pick, picked, press_all, solve,
  tally,
}
import ./saved_work { start_afresh }

with test_tabs

test "a letter and a digit write a number, and Enter writes the next one" {
  tab = open_tab("/")
  press_all(tab, "d 9 b enter enter f enter")
  expect tally(tab) == "BHFJ....D"
  press_all(tab, "backspace")
  expect tally(tab) == "BH.J....D"
  press_all(tab, "ctrl+z . a 7 0 z escape 5")
  expect tally(tab) == "BHFJ....D" and marks_on(tab, "#plan", "A") == "7"
}

test "a capital picks its box, but a letter of no box, a key with Alt or a first 0 does nothing" {
  tab = open_tab(barge)
  for key in ["shift+b", "i", "k", "alt+c", "alt+1", "0"] {
    tab.press(key)
    expect (key, picked(tab), tally(tab), notice(tab)) == (key, "B", ".H.J.....", "")
  }

  tab.press("1")
  expect (tally(tab), notice(tab)) == ("BH.J.....", "")
}

// Every mark on the sheet, and the letter of the box that's picked.
fn marks_and_pick(tab: BrowserTab) -> (List<Text>, List<Text>) {
  (tab.texts(css("#plan .box")), tab.texts(css("#plan [aria-pressed=true] .letter")))
}

// The page's shortcuts, the keys that act on a box, and one that does nothing.
fn keys_but_digits() -> List<Text> {
  shortcuts = commands.map(command => command.keys.replace("mod", "ctrl"))
  shortcuts + ["enter", "shift+enter", "space", "f", "z"]
}

test "a key that writes a waiting digit acts as after Enter, and one that drops it does no more" {
  set_time_limit(120s)
  (start, focused) = each(("c", "C"), ("c", "A"), ("escape", "A"))
  (hasty, patient) = (open_still_tab(coaster), open_still_tab(coaster, browser: "patient"))
  for key in keys_but_digits() {
    for tab in [hasty, patient] {
      start_afresh(tab)
      press_all(tab, start)
      tab.focus(box_in("#plan", focused))
    }

    press_all(hasty, "1 {key}")
    if key is not "backspace" | "escape" | "ctrl+z" {
      press_all(patient, "1 enter")

      // Enter does nothing but end the number.
      if not key.ends_with("enter") { patient.press(key) }
    }

    expect (key, marks_and_pick(hasty)) == (key, marks_and_pick(patient))
  }
}

test "Enter or Space on a box that isn't picked only picks it" {
  tab = open_tab("/")
  pick(tab, "A")
  tab.press_in(box_in("#plan", "B"), each("enter", "shift+enter", "space"))
  expect tally(tab) == ".H.J....." and tab.is_enabled("Make B number 1")
}

test "keys work after changing jobs, and ask for hints and step the replay" {
  tab = open_tab("/?ship=barge&job=2")
  tab.click("Previous job")
  press_all(tab, "!")
  wait(5s)
  press_all(tab, "[ [ ]")
  wait(5s)
  expect tally(tab) == "BH.J....." and ashore(tab) == "1 of 9 ashore"
}

// The last key of the chord goes down, and then repeats three times.
fn hold(tab: BrowserTab, chord: Str) {
  keys = chord.split('+').list()
  for key in keys { tab.key_down(key) }
  for _ in 0..3 { tab.key_repeat(keys[keys.size - 1]) }
  for key in reverse keys { tab.key_up(key) }
}

test "holding the key for a hint gives just one" {
  tab = open_tab("/")
  hold(tab, "!")
  expect tally(tab) == "BH.J....."
}

test "a held key acts once, unless it steps through the history or the replay" {
  set_time_limit(120s)
  stepping = ["ctrl+z", "ctrl+shift+z", "[", "]"]
  tab = open_still_tab("/")
  for key in keys_but_digits().filter(key => not stepping.has(key)) + ["5"] {
    var outcomes = List<((List<Text>, List<Text>), Text?)>()
    for is_held in [false, true] {
      // A has a note under its ink and is picked, and the focus is on B.
      start_afresh(tab)
      press_all(tab, ". a 7 . 9")
      tab.focus(box_in("#plan", "B"))
      if is_held { hold(tab, key) } else { tab.press(key) }
      outcomes.push((marks_and_pick(tab), tab.attribute("Pencil", "aria-pressed")))
    }

    expect (key, outcomes[1]) == (key, outcomes[0])
  }
}

test "the keys that step through the history or the replay go on while they're held" {
  tab = open_still_tab("/")
  solve(tab)
  wait(100ms)
  hold(tab, "[")
  expect ashore(tab) == "5 of 9 ashore"
  hold(tab, "ctrl+z")
  expect tally(tab) == "BHFJC...."
  hold(tab, "ctrl+shift+z")
  expect tally(tab) == "BHFJCGAED"
}

// This changes when the page scrolls.
fn top_of_scene(tab: BrowserTab) -> F64 { tab.bounding_box(css("#scene")).y }

test "in a narrow window, typing a letter and Enter leaves the crane in view" {
  tab = open_still_tab("/")
  tab.resize(700, 800)
  top = top_of_scene(tab)
  press_all(tab, "b enter")
  expect (top_of_scene(tab), tally(tab)) == (top, "BH.J.....")
}

test "no key that plays the game scrolls the page, wherever it has been scrolled to" {
  set_time_limit(120s)
  (width, height, scroll) = each((700, 800, 0.0), (375, 667, 300.0), (1000, 300, 400.0))
  tab = open_still_tab(coaster)
  tab.resize(width, height)

  // The radio's advice goes with the first mark, and the browser would scroll to make up for that.
  press_all(tab, "a 7")
  tab.scroll_by(css("main"), 0.0, -2000.0)
  tab.scroll_by(css("main"), 0.0, scroll)
  top = top_of_scene(tab)
  for key in "a b c d e f g h j k l m space . 5 backspace ctrl+z [ ] escape".words() {
    tab.press(key)
    expect (key, top_of_scene(tab)) == (key, top)
  }
}
