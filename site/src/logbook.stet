// What the browser keeps of the player's work, on every job.
import storage

import ./rules/change { Change }
import ./rules/job { Job }
import ./rules/saves { Logbook, Record, read_logbook, write_logbook }
import ./rules/ship { Ship }

live saved = storage.slot(
  "crane-drivers-tally",
  Logbook {},
  from_text: read_logbook,
  to_text: write_logbook,
  shows_notice: false,
)

pub live has_failed_to_save = @saved.has_failed

// Takes in any save by another tab that this one hasn't heard of.
pub fn read_again() { @saved.read_again() }

pub fn latest_job() -> Job { @saved.value.latest }

pub fn record_of(job: Job) -> Record { @saved.value.records.get(job.name()) else Record {} }

// Why a job is blank although it may have been worked on.
pub type Loss = everything | this_job | perhaps_this_job

pub fn loss_of(job: Job) -> Loss? {
  if @saved.value.records.has(job.name()) { return none }
  if @saved.is_unreadable { return :everything }
  if @saved.value.damaged.has(job.name()) { return :this_job }
  if @saved.value.is_torn { :perhaps_this_job } else { none }
}

pub fn solved_count(ship: Ship) -> Int {
  @saved.value.records.count(
    (name, record) => record.is_solved and name.starts_with("{ship.name}-")
  )
}

pub fn first_unsolved(ship: Ship) -> Job {
  var job = Job { ship }
  while record_of(job).is_solved { job = job.plus(1) else break }
  job
}

pub fn save(job: Job, change: Change) { @saved.change(logbook => logbook.enter(job, change)) }
