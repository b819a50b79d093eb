fn three_jobs() -> Logbook {
  var logbook = Logbook { latest: Job { ship: :coaster, number: 3 } }
  logbook.records["barge-1"] = Record { numbering: [1, 7, none], jams: 2, is_solved: true }
  logbook.records["coaster-3"] = Record { numbering: [2], notes: [[0, 10], []], hints: 1 }
  logbook.records["leviathan-9999"] = Record { notes: [[], [5]], jams: 1, chalk: [none, 4] }
  logbook
}

// Each job whose part lies clear of `from..to` is still there, both now and after the next save.
fn expect_others_kept(from: Int, to: Int, filler: Str) {
  before = three_jobs()
  sound = write_logbook(before)
  after = read_logbook("{sound[..from]}{filler}{sound[to..]}") else Logbook {}
  again = read_logbook(write_logbook(after)) else panic("what's written can be read")
  for name, record in before.records {
    part = "\"{name}\":{json.encode(record)}"
    start = sound.find_bytes(part) else panic("each job is in the text")
    if to <= start or start + part.size <= from {
      expect (from, filler, after.records.get(name)) == (from, filler, some(record))
    }
  }

  expect (again.records, again.damaged) == (after.records, after.damaged)
}

test "a character that's lost, added or changed anywhere costs no job but its own" {
  set_time_limit(120s)
  size = write_logbook(three_jobs()).size
  for at in 0..size {
    for filler in ["", "\"", "\{", "}", "[", "]", ",", ":", "\\", "x", "7", "é"] {
      expect_others_kept(at, at, filler)
      expect_others_kept(at, at + 1, filler)
    }
  }
}

test "a text that's cut short, at either end, keeps every job that's still whole" {
  size = write_logbook(three_jobs()).size
  for at in 0..=size {
    expect_others_kept(at, size, "")
    expect_others_kept(0, at, "")
  }
}

test "any stretch can be overwritten, and the jobs outside it are kept" (
  one: u16,
  other: u16,
  filler: Text,
) {
  size = write_logbook(three_jobs()).size
  (a, b) = (Int(one) % size, Int(other) % size)
  expect_others_kept(min(a, b), max(a, b), filler)
}

test "a name that's there twice gets the first of its parts that can be read" {
  logbook = read_logbook(`{"records": {"barge-1": 5, "barge-1": {"jams": 1}, "barge-1": {}}}`)
  expect logbook?.records.get("barge-1") == Record { jams: 1 } and logbook?.damaged.size == 0
}

test "the latest job is still known when another part is damaged" {
  damaged = write_logbook(three_jobs()).replace("true", each("7", "]"))
  expect read_logbook(damaged)?.latest == three_jobs().latest
}
