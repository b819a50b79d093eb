// Getting to a job, by its address or by the masthead's links.
import test_tabs { BrowserTab, css, open_tab }

import ./playing { ashore, barge, certificate, coaster, open_still_tab, solve, tally, write }

with test_tabs

test "each job has its own sheet and its own history" {
  tab = open_tab("/")
  write(tab, "B", 1)
  tab.click("Next job")
  expect tab.texts(css("#job")) == ["Job 2"] and tally(tab) == ".H..C.A.."
  expect tab.is_disabled("Undo") and ashore(tab) == "0 of 9 ashore"
  tab.back()
  expect tally(tab) == "BH.J....."
}

test "an address names a job, and one that names none opens the latest that was worked on" {
  tab = open_tab(coaster)
  expect tab.title() == "Coaster job 3 · The Crane Driver's Tally" and tally(tab) == ".L.D...HB..E"
  write(tab, "C", 1)
  tab.visit(each("/", "/?ship=canoe&job=1", "/?ship=barge&job=-4"))
  expect tally(tab) == "CL.D...HB..E"
}

test "the address of a job that was resumed opens the same job for a friend" {
  tab = open_tab(coaster)
  write(tab, "C", 1)
  tab.visit("/")
  expect open_tab(tab.address(), browser: "friend").title()
    == "Coaster job 3 · The Crane Driver's Tally"
}

test "however a job was reached, the address names it, so a reload or Back returns to it" {
  tab = open_still_tab(coaster)
  write(tab, "C", 1)
  tab.click("Previous job")
  (address, job) = each(
    ("/", "coaster&job=3"),
    ("/?ship=barge", "coaster&job=3"),
    ("/?job=5", "coaster&job=3"),
    ("/?ship=canoe&job=1", "coaster&job=3"),
    ("/?ship=barge&job=10000", "coaster&job=3"),
    ("/?ship=barge&job=5", "barge&job=5"),
  )
  tab.visit(address)
  expect tab.address() == "/?ship={job}"
  title = tab.title()

  // The next job becomes the latest that was worked on.
  tab.click("Next job")
  tab.click("Hint")
  tab.back()
  tab.reload()
  expect tab.title() == title

  // Naming the job has added no step to the history.
  tab.back()
  expect tab.address() == "/?ship=coaster&job=2"
}

test "a link to any ship's last job still shows the labels that it was released with" {
  (ship, labels) = each(
    ("barge", ".B.E..J.."),
    ("coaster", "LM..KD..C..."),
    ("freighter", ".N.A...CH...L..M"),
    ("leviathan", ".G.L...VBH..K.F..M.C"),
  )
  expect tally(open_tab("/?ship={ship}&job=9999")) == labels
}

test "a solved job is counted, stays solved, and is passed over on coming back to its ship" {
  tab = open_tab("/")
  solve(tab)
  tab.click("Clear the sheet")
  expect tab.texts(css(".ships small")) == ["1 solved", "12 boxes", "16 boxes", "20 boxes"]
  tab.click(css(".ships a", showing: "Coaster"))
  tab.click(css(".ships a", showing: "Barge"))
  expect tab.texts(css("#job")) == ["Job 2"]
}

test "a job that has only been begun isn't counted as solved" {
  tab = open_tab("/")
  write(tab, "B", 1)
  expect tab.texts(css(".ships small")) == ["9 boxes", "12 boxes", "16 boxes", "20 boxes"]
}

fn job_links(tab: BrowserTab) -> List<Str> {
  ["Previous job", "Next job"].filter(label => tab.count(css("a[aria-label='{label}']")) == 1)
}

test "the last job has no link to a next, even on its certificate, and the first none to a previous" {
  tab = open_tab("/?ship=barge&job=9999")
  expect job_links(tab) == ["Previous job"]
  for _ in 0..6 { tab.click("Hint") }
  tab.click("Skip to the latest turn")
  expect tally(tab) == "HBFEGCJAD" and tab.count(css("#certificate a")) == 0
  expect certificate(tab)
    == ["Tally agreed", "9 boxes ashore in 17 lifts, with no jams and 6 hints."]
  tab.visit(barge)
  expect job_links(tab) == ["Next job"]
}

test "a ship's link opens its first unsolved job, even if a later one has been solved" {
  tab = open_tab("/?ship=barge&job=2")
  for (job, solved) in [("Job 1", "1 solved"), ("Job 3", "2 solved")] {
    while tab.count(css(".tick")) == 0 { tab.click("Hint") }
    for ship in ["Coaster", "Barge"] { tab.click(css(".ships a", showing: ship)) }
    expect (tab.texts(css("#job")), tab.texts(css(".ships small"))[0]) == ([job], solved)
  }
}
