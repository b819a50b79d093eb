// What the browser keeps of the player's work, on every job.
import json { Json }
import storage

import ./rules/clues { Numbering }
import ./rules/job { Job }
import ./rules/sheet { Sheet }
import ./rules/ship { Ship }

// A job stays solved even if its sheet is cleared afterward, and `jams` and `hints` stop counting.
pub data Record {
  numbering: Numbering = [],
  notes: List<List<Int>> = [],
  jams: Int = 0,
  hints: Int = 0,
  is_solved: Bool = false,
}

Record is Json

pub fn Record.is_clean(self) -> Bool { @jams == 0 and @hints == 0 }

data Logbook { records: Map<Text, Record> = Map(), latest: Job = Job {} }
Logbook is Json

live saved = storage.slot("crane-drivers-tally", Logbook {}, shows_notice: false)

pub live has_failed_to_save = @saved.has_failed

// Takes in any save by another tab that this one hasn't heard of.
pub fn catch_up() { @saved.read_again() }

pub fn latest_job() -> Job { @saved.value.latest }

pub fn record_of(job: Job) -> Record { @saved.value.records.get(job.name()) else Record {} }

pub fn solved_count(ship: Ship) -> Int {
  @saved.value.records.count(
    (name, record) => record.is_solved and name.starts_with("{ship.name}-")
  )
}

pub fn first_unsolved(ship: Ship) -> Job {
  var job = Job { ship }
  while record_of(job).is_solved { job = job.plus(1) else break }
  job
}

pub fn save(job: Job, sheet: Sheet, is_solved: Bool, is_jam: Bool = false, is_hint: Bool = false) {
  @saved.change(logbook => {
    edit record = logbook.records.get_or_insert(job.name(), Record {})
    record.numbering = sheet.numbering
    record.notes = sheet.notes
    if not record.is_solved {
      if is_jam { record.jams += 1 }
      if is_hint { record.hints += 1 }
      record.is_solved = is_solved
    }

    logbook.latest = job
  })
}
