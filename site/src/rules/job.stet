// A job's name, from which its puzzle is dealt. It's the same puzzle for everyone.
import json { Json }

import ./ship { Ship }

pub const last_job = 9999

pub type JobNumber = Int where 1 <= it <= last_job

pub data Job { ship: Ship = :barge, number: JobNumber = 1 }
Job is Json

pub fn Job.parse(ship: Str, number: Str) -> Job? {
  Job { ship: try Ship.from_name(ship), number: try JobNumber.of(try number.to_int()) }
}

pub fn Job.name(self) -> Text { "{@ship.name}-{@number}" }

// A sheet is saved under its job's name, so no two jobs may share one.
pub proof fn names_differ(one: Job, other: Job) {
  claim (one.name() == other.name()) == (one == other)
}

// The job that's this many further on for the same ship, if there is one.
pub fn Job.plus(self, count: Int) -> Job? {
  Job { ..self, number: try JobNumber.of(@number + count) }
}

expect Job { number: 9998 }.plus(1) == Job { number: 9999 }
expect Job { number: 9999 }.plus(1) is none and Job { number: 1 }.plus(-1) is none

expect Job.parse("coaster", "12") == Job { ship: :coaster, number: 12 }
expect Job.parse("canoe", "12") is none and Job.parse("barge", "0") is none
