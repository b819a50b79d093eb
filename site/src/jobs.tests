// Getting to a job, by its address or by the masthead's links.
import test_tabs { css, open_tab }

import ./playing { ashore, coaster, open_still_tab, solve, tally, write }

with test_tabs

test "each job has its own sheet and its own history" {
  tab = open_tab("/")
  write(tab, "B", 1)
  tab.click("Next job")
  expect tab.texts(css("#job")) == ["Job 2"] and tally(tab) == ".H..C.A.."
  expect tab.is_disabled("Undo") and ashore(tab) == "0 of 9 ashore"
  tab.back()
  expect tally(tab) == "BH.J....."
}

test "an address names a job, and one that names none opens the latest that was worked on" {
  tab = open_tab(coaster)
  expect tab.title() == "Coaster job 3 · The Crane Driver's Tally" and tally(tab) == ".L.D...HB..E"
  write(tab, "C", 1)
  tab.visit(each("/", "/?ship=canoe&job=1", "/?ship=barge&job=-4"))
  expect tally(tab) == "CL.D...HB..E"
}

test "the address of a job that was resumed opens the same job for a friend" {
  tab = open_tab(coaster)
  write(tab, "C", 1)
  tab.visit("/")
  expect open_tab(tab.address(), browser: "friend").title()
    == "Coaster job 3 · The Crane Driver's Tally"
}

test "however a job was reached, the address names it, so a reload or Back returns to it" {
  tab = open_still_tab(coaster)
  write(tab, "C", 1)
  tab.click("Previous job")
  (address, job) = each(
    ("/", "coaster&job=3"),
    ("/?ship=barge", "coaster&job=3"),
    ("/?job=5", "coaster&job=3"),
    ("/?ship=canoe&job=1", "coaster&job=3"),
    ("/?ship=barge&job=10000", "coaster&job=3"),
    ("/?ship=barge&job=5", "barge&job=5"),
  )
  tab.visit(address)
  expect tab.address() == "/?ship={job}"
  title = tab.title()

  // The next job becomes the latest that was worked on.
  tab.click("Next job")
  tab.click("Hint")
  tab.back()
  tab.reload()
  expect tab.title() == title

  // Naming the job has added no step to the history.
  tab.back()
  expect tab.address() == "/?ship=coaster&job=2"
}

test "a link to any ship's last job still shows the labels that it was released with" {
  (ship, labels) = each(
    ("barge", ".B.E..J.."),
    ("coaster", "LM..KD..C..."),
    ("freighter", ".N.A...CH...L..M"),
    ("leviathan", ".G.L...VBH..K.F..M.C"),
  )
  expect tally(open_tab("/?ship={ship}&job=9999")) == labels
}

test "a solved job is counted, stays solved, and is passed over on coming back to its ship" {
  tab = open_tab("/")
  solve(tab)
  tab.click("Clear the sheet")
  expect tab.texts(css(".ships small")) == ["1 solved", "12 boxes", "16 boxes", "20 boxes"]
  tab.click(css(".ships a", showing: "Coaster"))
  tab.click(css(".ships a", showing: "Barge"))
  expect tab.texts(css("#job")) == ["Job 2"]
}

test "a job that has only been begun isn't counted as solved" {
  tab = open_tab("/")
  write(tab, "B", 1)
  expect tab.texts(css(".ships small")) == ["9 boxes", "12 boxes", "16 boxes", "20 boxes"]
}
