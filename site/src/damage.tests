import test_tabs { BrowserTab, css }

import ./playing { open_still_tab, tally, write }

with test_tabs

const key = "crane-drivers-tally"
const barge = "/?ship=barge&job=1"
const coaster = "/?ship=coaster&job=3"

const job_is_lost = "This job's saved work couldn't be read, so its sheet is blank."

fn open_with_save(text: Str, address: Str) -> BrowserTab {
  tab = open_still_tab("/")
  tab.store(:local, key, text)
  tab.visit(address)
  tab
}

fn warning(tab: BrowserTab) -> Text { tab.texts(css("#radio .trouble")).join(" ") }

fn is_saved(tab: BrowserTab, text: Str) -> Bool { (tab.stored(:local, key) else "").contains(text) }

test "only the job whose part can't be read opens blank, and its text is kept until it's marked" {
  damaged = `{"numbering": [2], "jams": "x"}`
  tab = open_with_save(
    `{"records": {"barge-1": {"numbering": [1,7,5]}, "coaster-3": ` + damaged + "}}",
    barge,
  )
  expect (tally(tab), warning(tab)) == ("BHFJ.....", "")
  write(tab, "C", 5)
  tab.visit(coaster)
  expect (tally(tab), warning(tab)) == (".L.D...HB..E", job_is_lost) and is_saved(tab, damaged)
  write(tab, "C", 1)
  expect (tally(tab), warning(tab)) == ("CL.D...HB..E", "") and not is_saved(tab, damaged)
  tab.visit(barge)
  expect (tally(tab), warning(tab)) == ("BHFJC....", "")
}

test "a latest job that can't be read costs no sheet" {
  tab = open_with_save(
    `{"records": {"barge-1": {"numbering": [1,7,5]}}, "latest": {"ship": "tanker", "number": 1}}`,
    "/",
  )
  expect (tab.address(), tally(tab), warning(tab)) == (barge, "BHFJ.....", "")
}
