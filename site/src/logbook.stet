// What the browser keeps of the player's work, on every job.
import json { Json }
import storage

import ./rules/clues { Numbering }
import ./rules/job { Job }
import ./rules/sheet { Sheet }
import ./rules/ship { Ship }

// A job stays solved even if its sheet is cleared afterward.
pub data Record { numbering: Numbering = [], notes: List<List<Int>> = [], is_solved: Bool = false }
Record is Json

data Logbook { records: Map<Text, Record> = Map(), latest: Job = Job {} }
Logbook is Json

live saved = storage.slot("crane-drivers-tally", Logbook {})

pub fn latest_job() -> Job { @saved.value.latest }

pub fn record_of(job: Job) -> Record { @saved.value.records.get(job.name()) else Record {} }

pub fn solved_count(ship: Ship) -> Int {
  @saved.value.records.count(
    (name, record) => record.is_solved and name.starts_with("{ship.name}-")
  )
}

pub fn first_unsolved(ship: Ship) -> Job {
  var job = Job { ship }
  while record_of(job).is_solved { job = job.plus(1) else break }
  job
}

pub fn save(job: Job, sheet: Sheet, is_solved: Bool) {
  @saved.change(logbook => {
    edit record = logbook.records.get_or_insert(job.name(), Record {})
    record.numbering = sheet.numbering
    record.notes = sheet.notes
    record.is_solved = record.is_solved or is_solved
    logbook.latest = job
  })
}
