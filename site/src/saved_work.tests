// How the page tests read what the browser keeps, and stage what it holds.
import json
import test_tabs { BrowserTab }

// This is spelled apart from logbook.stet's, so that the tests notice if that changes.
pub const storage_key = "crane-drivers-tally"

// The text of a save that has just this job's part.
pub fn save_of(job: Str, part: Str) -> Text { "\{\"records\": \{\"{job}\": {part}}}" }

// The tab hears of this at once, as it usually does when another tab saves.
pub fn put_save(tab: BrowserTab, text: Str?) { tab.store(:local, storage_key, text) }

// Another tab has saved this, and the news hasn't yet reached this one.
pub fn put_unheard_save(tab: BrowserTab, text: Str?) {
  tab.store(:local, storage_key, text, is_heard: false)
}

pub fn reload_with_save(tab: BrowserTab, text: Str?) {
  put_save(tab, text)
  tab.reload()
}

pub fn start_afresh(tab: BrowserTab) { reload_with_save(tab, none) }

pub fn saved_text(tab: BrowserTab) -> Text? { tab.stored(:local, storage_key) }

pub fn is_saved(tab: BrowserTab, text: Str) -> Bool { (saved_text(tab) else "").contains(text) }

fn saved_count(tab: BrowserTab, job: Str, name: Str) -> Int {
  json.parse(saved_text(tab) else "").at("records").at(job).at(name).int()
}

pub fn jams(tab: BrowserTab, job: Str) -> Int { saved_count(tab, job, "jams") }

pub fn hints(tab: BrowserTab, job: Str) -> Int { saved_count(tab, job, "hints") }

pub fn dry_runs(tab: BrowserTab, job: Str) -> Int { saved_count(tab, job, "dry_runs") }
