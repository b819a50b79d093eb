// Damage to one job's saved work costs no other job.
import test_tabs { BrowserTab, css, open_tab }

import ./playing { barge, coaster, marks_on, open_still_tab, pick, tally, write }
import ./saved_work { is_saved, put_save, reload_with_save, save_of, saved_text, storage_key }

with test_tabs

pub const job_is_lost = "This job's saved work couldn't be read, so its sheet is blank."

pub fn open_with_save(text: Str, address: Str) -> BrowserTab {
  tab = open_still_tab("/")
  put_save(tab, text)
  tab.visit(address)
  tab
}

pub fn warning(tab: BrowserTab) -> Text { tab.texts(css("#radio .trouble")).join(" ") }

test "only the job whose part can't be read opens blank, and its text is kept until it's marked" {
  damaged = `{"numbering": [2], "jams": "x"}`
  tab = open_with_save(
    `{"records": {"barge-1": {"numbering": [1,7,5]}, "coaster-3": ` + damaged + "}}",
    barge,
  )
  expect (tally(tab), warning(tab)) == ("BHFJ.....", "")
  write(tab, "C", 5)
  tab.visit(coaster)
  expect (tally(tab), warning(tab)) == (".L.D...HB..E", job_is_lost) and is_saved(tab, damaged)
  write(tab, "C", 1)
  expect (tally(tab), warning(tab)) == ("CL.D...HB..E", "") and not is_saved(tab, damaged)
  tab.visit(barge)
  expect (tally(tab), warning(tab)) == ("BHFJC....", "")
}

test "a save whose latest job can't be read loses no sheet" {
  tab = open_with_save(
    `{"records": {"barge-1": {"numbering": [1,7,5]}}, "latest": {"ship": "tanker", "number": 1}}`,
    "/",
  )
  expect (tab.address(), tally(tab), warning(tab)) == (barge, "BHFJ.....", "")
}

// Barge 1 is solved, and barge 2 has a note. Coaster 3's part lies between them.
pub fn save_around(part: Str) -> Text {
  solved = `{"numbering": [1,7,5,8,2,6,0,4,3], "jams": 2, "hints": 1, "is_solved": true}`
  noted = `{"notes": [[], [0, 2]]}`
  "\{\"records\": \{\"barge-1\": {solved}, \"coaster-3\": {part}, \"barge-2\": {noted}}}"
}

test "whatever is wrong with one job's part, the others keep their marks, counts and being solved" {
  set_time_limit(120s)
  damaged = each(
    `null`,
    `[2, 99]`,
    `{"numbering": [2.5]}`,
    `{"notes": [7], "is_solved": true}`,
    `{"numbering": [2], "chalk": "a"}`,
    `{"jams": 1, "jams": 2}`,
    `{"hints": 99999999999999999999999}`,
    `{"jams": {"barge-1": {}, "barge-2": {}}}`,
    `{"numbering": [2,,]}`,
    `{"numbering": [2`,
    `{"numbering: [2]}}}`,
  )
  tab = open_with_save(save_around(damaged), "/?ship=barge&job=2")
  expect (marks_on(tab, "#plan", "B"), warning(tab)) == ("1,3", "")

  // This rewrites the save.
  tab.click("Hint")
  tab.click("Previous job")
  expect (tally(tab), warning(tab)) == ("BHFJCGAED", "")
  expect tab.texts(css("#certificate p")) == ["9 boxes ashore in 15 lifts, with 2 jams and 1 hint."]
  expect tab.texts(css(".ships small")) == ["1 solved", "12 boxes", "16 boxes", "20 boxes"]
  tab.visit(coaster)
  expect (tally(tab), warning(tab)) == (".L.D...HB..E", job_is_lost)

  // Text that isn't JSON has to be kept in quotes.
  expect is_saved(tab, damaged) or is_saved(tab, damaged.replace(`"`, `\"`))
}

test "nothing short of a mark replaces a job's damaged text" {
  text = save_around(`{"jams": "x"}`)
  tab = open_with_save(text, coaster)
  pick(tab, "C")
  for press in ["backspace", "ctrl+z", ".", "1", "3", "2", "escape"] { tab.press(press) }
  tab.reload()
  expect saved_text(tab) == text and warning(tab) == job_is_lost
}

test "a job on a ship that this release hasn't got is kept for the release that has" {
  parts = [`"tanker-1":{"numbering":[4],"notes":[],"jams":3`, `"tanker-2":{"numbering": "4 5"}`]
  tab = open_with_save("\{\"records\": \{{parts[0]}}, {parts[1]}}}", barge)
  write(tab, "B", 1)
  expect parts.all(part => is_saved(tab, part)) and warning(tab) == ""
}

test "if no saved work can be read the page says so, and the first mark sets that text aside" {
  text = each("\{", "[]", `{"records": 7}`, `{"records": {"barge-1": {"numbering": [1,7`)
  tab = open_with_save(text, barge)
  expect warning(tab) == "Your saved work couldn't be read, so every job is blank."
  expect tally(tab) == ".H.J....." and saved_text(tab) == text
  write(tab, "B", 1)
  tab.reload()
  expect (tally(tab), warning(tab)) == ("BH.J.....", "")
  expect tab.stored(:local, "{storage_key}.unread") == text
}

test "a job that has been marked isn't called blank, even if the mark couldn't be saved" {
  tab = open_with_save("\{", barge)
  tab.set_storage_full(true)
  write(tab, "B", 1)
  expect warning(tab) == "Your changes couldn't be saved on this device."
}

test "a save that was cut short keeps the jobs before the cut, and warns on those that it lacks" {
  tab = open_with_save(`{"records": {"barge-1": {"numbering": [1,7,5]}, "coas`, coaster)
  expect warning(tab) == "Some saved work couldn't be read, and it may have been this job's."
  tab.visit(barge)
  expect (tally(tab), warning(tab)) == ("BHFJ.....", "")
}

test "the game goes on if what's saved is damaged, or nothing can be saved" {
  tab = open_tab("/")
  damaged = each("\{", save_of("barge-1", `{"numbering": [77, 0, 7, 7], "notes": [[-3]]}`))
  reload_with_save(tab, damaged)
  expect tally(tab) == ".H.J....."
  tab.set_storage_full(true)
  write(tab, "B", 1)
  write(tab, "F", 3)
  expect tally(tab) == "BHFJ....."
}
