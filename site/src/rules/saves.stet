// The player's work on every job, and the one text that it's saved as. Each job's part of that text
// is read by itself, so that damage to one costs no other.
import json { Json, RawJson }

import ./change { Change }
import ./clues { Numbering }
import ./job { Job }

// A job stays solved even if its sheet is cleared afterward, and its counts stop.
pub data Record {
  numbering: Numbering = [],
  notes: List<List<Int>> = [],
  jams: Int = 0,
  hints: Int = 0,
  is_solved: Bool = false,
  chalk: Numbering = [],
  dry_runs: Int = 0,
}

Record is Json

pub fn Record.is_clean(self) -> Bool { @jams == 0 and @hints == 0 }

// `damaged` has the parts that couldn't be read, as JSON to write back. A torn logbook was picked
// out of a text that had lost its shape, so whole jobs may be missing from it.
pub data Logbook {
  records: Map<Text, Record> = Map(),
  latest: Job = Job {},
  damaged: Map<Text, Text> = Map(),
  is_torn: Bool = false,
}

Logbook is Json {
  skip damaged
  skip is_torn
}

// The saved text, with its parts still unread.
data Outline { records: Map<Text, RawJson>, latest: RawJson? = none }
Outline is Json

// Returns none if nothing can be read.
pub fn read_logbook(text: Str) -> Logbook? {
  if json.try_decode<Logbook>(text) is some(sound) and not sound.records.is_empty() { return sound }
  if json.try_decode<Outline>(text) is some(outline) { Logbook.of(outline) } else { salvage(text) }
}

fn Logbook.of(outline: Outline) -> Logbook {
  // What a job gets depends on its own part alone, and a part that can't be read is kept.
  claim every name, part in outline.records {
    result.records.get(name) == json.try_decode<Record>(part.text())
      and (result.records.has(name) or result.damaged.get(name) == part.text())
  }

  var logbook = Logbook {}
  for name, part in outline.records {
    if json.try_decode<Record>(part.text()) is some(record) {
      logbook.records[name] = record
    } else {
      logbook.damaged[name] = part.text()
    }
  }

  if outline.latest is some(part) and json.try_decode<Job>(part.text()) is some(job) {
    logbook.latest = job
  }

  logbook
}

// One stray bracket or quote stops the whole text from being JSON, so this finds each part by the
// name before it.
fn salvage(text: Str) -> Logbook? {
  var parts = List<(Text, Text)>()
  for piece in text.split('"') {
    if piece == "latest" or is_job_name(piece) {
      parts.push((piece, ""))
    } else if not parts.is_empty() {
      parts[parts.size - 1].1.add("\"{piece}")
    }
  }

  var logbook = Logbook { is_torn: true }
  for (name, part) in parts {
    if name == "latest" {
      if json.try_decode<Job>(first_object(part)) is some(job) { logbook.latest = job }
    } else if logbook.records.has(name) {
      continue
    } else if json.try_decode<Record>(first_object(part)) is some(record) {
      logbook.records[name] = record
      _ = logbook.damaged.swap_remove(name)
    } else {
      logbook.damaged[name] = json.quote(part)
    }
  }

  if logbook.records.is_empty() { none } else { logbook }
}

// The ship may be one that only another release has.
fn is_job_name(text: Str) -> Bool {
  (ship, some(number)) = text.cut('-') else return false
  not ship.is_empty()
    and ship.bytes.all(c => c is 'a'..='z')
    and number.parse_digits(10) is not none
}

// Neither a record nor a job has an object inside it, so the first closing brace is its own.
fn first_object(text: Str) -> Str {
  match (text.find('{'), text.find('}')) {
    (some(start), some(end)) if start < end => text[start..end + 1]
    else => ""
  }
}

pub fn write_logbook(logbook: Logbook) -> Text {
  if logbook.damaged.is_empty() { return json.encode(logbook) }
  parts = logbook.records.map((name, record) => "{json.quote(name)}:{json.encode(record)}")
    + logbook.damaged.map((name, part) => "{json.quote(name)}:{part}")
  "\{\"records\":\{{parts.join(",")}},\"latest\":{json.encode(logbook.latest)}}"
}

pub fn Logbook.enter(edit self, job: Job, change: Change) {
  // Marking one job leaves every other's record, or its damaged text, as it was.
  claim every name: Text {
    name == job.name()
      or (@records.get(name) == (old @records).get(name)
        and @damaged.get(name) == (old @damaged).get(name))
  }

  // The job's own marks take the place of any damaged text.
  claim @records.get(job.name()) is some(entered)
    and entered.numbering == change.sheet.numbering
    and entered.chalk == change.sheet.chalk_to_save()
    and entered.notes == change.sheet.notes
    and not @damaged.has(job.name())

  // Each count goes up by one when it's told to, and none does once the job is solved.
  spec before = (old @records).get(job.name()) else Record {}
  claim @records.get(job.name()) is some(entered)
    and entered.jams == before.jams + (if change.is_jam and not before.is_solved { 1 } else { 0 })
    and entered.hints
      == before.hints + (if change.is_hint and not before.is_solved { 1 } else { 0 })
    and entered.dry_runs
      == before.dry_runs + (if change.is_dry_run and not before.is_solved { 1 } else { 0 })
    and entered.is_solved == (before.is_solved or change.solves_job)

  edit record = @records.get_or_insert(job.name(), Record {})
  record.numbering = change.sheet.numbering
  record.chalk = change.sheet.chalk_to_save()
  record.notes = change.sheet.notes
  if not record.is_solved {
    if change.is_jam { record.jams += 1 }
    if change.is_hint { record.hints += 1 }
    if change.is_dry_run { record.dry_runs += 1 }
    record.is_solved = change.solves_job
  }

  _ = @damaged.swap_remove(job.name())
  @latest = job
  @is_torn = false
}
