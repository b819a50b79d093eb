// Enter, a double click and the radio's button give a box the next number, with the tool in hand.
import test_tabs { BrowserTab, css, open_tab, wait }

import ./playing {
  barge, box_in, notice, open_begun_coaster, open_still_tab, pick, picked, press_all, tally,
}
import ./saved_work { jams }

with test_tabs

fn notes_on_a_and_b(tab: BrowserTab) -> List<Text> {
  ["A", "B"].map(letter => tab.texts(css("#plan [aria-label^='Box {letter}'] .notes")).join(""))
}

test "Enter, a double click and the radio's button pencil the next number, and never take it off" {
  tab = open_tab("/")
  tab.click("Pencil")
  tab.double_click(box_in("#plan", "A"))
  expect (tally(tab), notes_on_a_and_b(tab)) == (".H.J.....", ["1", ""])
  press_all(tab, "a enter")
  expect (tally(tab), notes_on_a_and_b(tab)) == (".H.J.....", ["1", ""])
  pick(tab, "B")
  tab.click("Pencil 1 on B")
  expect (tally(tab), notes_on_a_and_b(tab)) == (".H.J.....", ["1", "1"])
  expect tab.is_disabled("Pencil 1 on B") and jams(tab, "barge-1") == 0
  tab.click("Undo")
  expect notes_on_a_and_b(tab) == ["1", ""] and tab.is_enabled("Pencil 1 on B")
}

test "Enter pencils the number at which a dry run has stopped" {
  tab = open_begun_coaster()
  press_all(tab, ", f 5 . j enter")
  expect (tab.name_of(box_in("#plan", "J")), tally(tab)) == ("Box J, maybe 6", "CLMDf..HB..E")
}

test "pencilling the next number takes off the ink or chalk that covers it, as the tally does" {
  tab = open_tab("/")
  press_all(tab, ". a 1 . {each("9", ", 9")} .")
  tab.click("Pencil 1 on A")
  expect (tally(tab), notes_on_a_and_b(tab)) == (".H.J.....", ["1", ""])
}

test "a label refuses Enter and a double click with a notice, as it does a press in the tally" {
  still_labelled = "Box H still has its label. Pick one that has lost it."
  tab = open_tab("/")
  press_all(tab, "h enter")
  expect notice(tab) == still_labelled
  wait(6s)
  expect notice(tab) == ""
  tab.double_click(box_in("#plan", "H"))
  expect notice(tab) == still_labelled
  press_all(tab, "a 1 c enter")
  expect (notice(tab), picked(tab), tally(tab))
    == ("2 is H's label, and a label can't be changed.", "H", "AH.J.....")
}

// What's said, picked and written once the box has been given this number, or the next if it's
// none.
fn answer(tab: BrowserTab, letter: Str, number: Int?) -> (Text, Text, Text) {
  wait(6s)
  tab.press(letter.lower_ascii())
  if number is some(pressed) { tab.press("{pressed}") } else { tab.press("enter") }
  (notice(tab), picked(tab), tally(tab))
}

test "with any tool, Enter that meets a label does just what that number does, ashore or aboard" {
  set_time_limit(120s)
  tab = open_still_tab("/")

  // The crane waits at an open number, jams on one, and jams on a label, in ink or in chalk.
  (keys, next, letters) = each(
    ("", 1, "H J"),
    ("b 1", 3, "H J"),
    ("g 1", 1, "H"),
    ("a 1", 2, "A C H J"),
    (", a 1", 2, "A C H"),
  )
  press_all(tab, keys)
  for tool in ["Ink", "Pencil", "Chalk"] {
    tab.click(tool)
    for letter in letters.words() {
      expected = answer(tab, letter, next)
      expect expected.0 != ""
      expect (tool, letter, answer(tab, letter, none)) == (tool, letter, expected)
    }
  }
}

test "once every box is ashore, there's no next number to refuse" {
  tab = open_still_tab("/")
  press_all(tab, "b 1 f 3 c 5 g 6 a 7 e 8 {each("", ",")} d 9")
  solved = tally(tab)
  for letter in ["H", "D"] { expect answer(tab, letter, none) == ("", letter, solved) }
}

test "the radio's button gives the picked box the next number, in ink, and only once" {
  tab = open_tab("/")
  expect tab.is_disabled("Pick number 1")
  pick(tab, "B")
  tab.click("Make B number 1")
  expect tally(tab) == "BH.J....." and tab.is_disabled("Pick number 3")
}

test "a double click gives a box the next number, unless it has already left" {
  tab = open_tab("/")
  tab.double_click(box_in("#aboard", "B"))
  tab.double_click(box_in("#plan", "B"))
  expect tally(tab) == "BH.J....."
}

test "while the crane is jammed, the radio's button offers the next number only in pencil" {
  tab = open_tab(barge)
  press_all(tab, "g 1")
  for (target, label, is_enabled) in [
    ("Ink", "Jammed", false),
    ("Pencil", "Pencil 1 on G", true),
    (box_in("#plan", "C"), "Pencil 1 on C", true),
    ("Chalk", "Jammed", false),
  ] {
    tab.click(target)
    button = css("#next-number")
    expect (tab.texts(button), tab.is_enabled(button)) == ([label], is_enabled)
    expect (tally(tab), jams(tab, "barge-1")) == ("GH.J.....", 1)
  }
}
