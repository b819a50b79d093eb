import test_tabs { BrowserTab, css, wait }

import ./playing {
  ashore, certificate, in_hand, marks_on, open_begun_coaster, press_all, radio, stacks_in, tally,
}
import ./saved_work { dry_runs, jams }

with test_tabs

fn marked_frames(tab: BrowserTab) -> List<Text> {
  tab.texts(css("#strip li:has(.chalk-mark) button"))
}

test "the crane follows chalk into a jam, which is reported with its reason and isn't counted" {
  tab = open_begun_coaster()
  press_all(tab, ". a 5 7 , 5")
  wait(100ms)
  expect (tally(tab), ashore(tab)) == ("CLMDa..HB..E", "5 of 12 ashore")
  for drawing in ["#plan", "#truck", "#frame-1", "#frame-5"] {
    expect tab.texts(css("{drawing} .chalk")) == ["5"] and marks_on(tab, drawing, "A") == "5"
  }

  expect stacks_in(tab, "#frame-5", count: 4) == "JEAG|KFB||H"
  expect stacks_in(tab, "#frame-6", count: 4) == "JE|KFB|G|H" and marked_frames(tab) == ["Turn 6"]
  expect radio(tab)
    == "The dry run jams on turn 6. No unlabelled box has 3 boxes on top, so an earlier number is wrong. This jam isn't counted."
  expect jams(tab, "coaster-3") == 0 and tab.is_disabled("Ink it in")
  tab.press("=")
  expect tally(tab) == "CLMDa..HB..E"

  tab.click("Wipe chalk")
  wait(100ms)
  expect (tally(tab), ashore(tab)) == ("CLMD...HB..E", "4 of 12 ashore")
  expect radio(tab).starts_with("Which box is number 5?") and marks_on(tab, "#plan", "A") == "5,7"
  tab.press("ctrl+z")
  expect (tally(tab), jams(tab, "coaster-3"), dry_runs(tab, "coaster-3")) == ("CLMDa..HB..E", 0, 1)
  expect radio(tab).starts_with("The dry run jams on turn 6.")
}

test "a dry run outlasts a reload, and bringing every box ashore in chalk waits for ink" {
  tab = open_begun_coaster()
  press_all(tab, ", a enter f 5 j enter a enter")
  for _ in 0..2 {
    wait(100ms)
    expect (tally(tab), ashore(tab)) == ("CLMDfjaHB..E", "9 of 12 ashore")
    expect stacks_in(tab, "#aboard", count: 4) == "E|KG||"
    expect radio(tab).starts_with("Which box is number 10?")
    expect marked_frames(tab) == ["Turn 6", "Turn 7", "Turn 8", "Turn 9", "Turn 10"]
    tab.reload()
  }

  press_all(tab, ", g 1 0 k 1 1")
  expect radio(tab) == "The dry run brings every box ashore. Ink it in to finish the job."
  wait(100ms)
  expect ashore(tab) == "12 of 12 ashore" and tab.is_enabled("Hint")
  expect tab.count(css("#certificate, .bunting, .tick")) == 0
  expect tab.texts(css(".ships small"))[1] == "12 boxes"

  tab.click("Ink it in")
  expect tally(tab) == "CLMDFJAHBGKE" and marked_frames(tab).is_empty()
  expect certificate(tab)
    == ["Clean tally", "12 boxes ashore in 21 lifts, with no jams, no hints and 1 dry run."]
  expect tab.texts(css(".ships small"))[1] == "1 solved"
  tab.click("Undo")
  expect tally(tab) == "CLMDfjaHBgkE" and tab.count(css("#certificate")) == 0
}

test "ink that only jams because of chalk isn't counted, and ink that jams by itself is" {
  tab = open_begun_coaster()
  press_all(tab, ", f 5 j 6 a 7 , a 6")
  expect (tally(tab), jams(tab, "coaster-3")) == ("CLMDfA.HB..E", 0)
  expect radio(tab)
    == "The dry run jams on turn 6. A has 1 box on top, but the tally calls for 3. This jam isn't counted."
  press_all(tab, "ctrl+z g 5")
  expect (tally(tab), jams(tab, "coaster-3")) == ("CLMDGjaHB..E", 1)
    and marked_frames(tab).is_empty()
  expect radio(tab) == "Jammed on turn 5. G has nothing on top, but the tally calls for 1."
  expect tab.texts(css("#strip .unknown p"))[..3]
    == ["J to go, in chalk", "A to go, in chalk", "H to go"]
}

test "inking the number that jammed a dry run counts a jam, and chalk doesn't hide its reason" {
  tab = open_begun_coaster()
  press_all(tab, ", a 5 , 5 , j 6")
  expect (tally(tab), jams(tab, "coaster-3")) == ("CLMDAj.HB..E", 1)
  expect radio(tab)
    == "Jammed on turn 6. No unlabelled box has 3 boxes on top, so an earlier number is wrong."
}

test "the replay's controls step through a dry run" {
  tab = open_begun_coaster()
  press_all(tab, ", f 5 j 6")
  wait(100ms)
  expect ashore(tab) == "6 of 12 ashore"
  tab.click("Back a turn")
  wait(100ms)
  expect ashore(tab) == "5 of 12 ashore"
  tab.click("Watch turn 6")
  wait(2s)
  wait(100ms)
  expect ashore(tab) == "6 of 12 ashore"
}

test "wiping and inking in each have a key, are one step for Undo, and keep the tool in hand" {
  set_time_limit(120s)
  (button, key, expected) =
    each(("Wipe chalk", "-", "CLMD...HB..E"), ("Ink it in", "=", "CLMDF..HB.KE"))
  tab = open_begun_coaster()
  expect tab.is_disabled(button)
  press_all(tab, ", f 5 k 1 1")
  for tool in ["Ink", "Pencil", "Chalk"] {
    tab.click(tool)
    for is_by_key in [false, true] {
      if is_by_key { tab.press(key) } else { tab.click(button) }
      expect (tally(tab), in_hand(tab)) == (expected, tool) and tab.is_disabled(button)
      tab.press("ctrl+z")
      expect tally(tab) == "CLMDf..HB.kE"
    }
  }
}
