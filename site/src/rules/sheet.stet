// What the player has written: answers in ink, trial numbers in chalk, and notes in pencil.
import ./bay { BoxId }
import ./clues { Numbering }

// `numbering` has the labels as well as the ink, and `chalk` has just the chalk. `notes` has a list
// of turns for each box. All go by a box's identity and not its place, so they follow it wherever
// it's moved.
pub type Sheet {
  pub readonly labels: Numbering,
  pub readonly numbering: Numbering,
  pub readonly chalk: Numbering,
  pub readonly notes: List<List<Int>>,
}
  claim @numbering.size == @labels.size and @notes.size == @labels.size
  claim @chalk.size == @labels.size
  // A label is never changed or rubbed out.
  claim every method { @labels == old @labels }
  claim every turn, label in @labels { label is none or @numbering[turn] == label }
  // A box that the player has numbered has no second number.
  claim every turn, box in @numbering {
    every other, other_box in @numbering {
      box is none or @labels[turn] is not none or other == turn or other_box != box
    }
  }
  // Chalk is only on boxes and numbers that have no label or ink, and is on no box twice.
  claim every turn, chalked in @chalk {
    if chalked is some(box) { may_mark(@numbering, box, turn) }
  }
  claim every turn, box in @chalk {
    every other, other_box in @chalk { box is none or other == turn or other_box != box }
  }
  // The player's marks are only on boxes and turns that have lost their labels.
  claim every turn, answer in @numbering {
    if answer is some(box) and @labels[turn] is none { may_mark(@labels, box, turn) }
  }
  claim every box, turns in @notes {
    every turn in turns { may_mark(@labels, box, turn) }
  }
  // A box's notes are in rising order, so none is there twice.
  claim every turns in @notes { is_rising(turns) }

spec fn may_mark(labels: Numbering, box: BoxId, turn: Int) -> Bool {
  0 <= box < labels.size
    and 0 <= turn < labels.size
    and labels[turn] is none
    and every label in labels { label != box }
}

spec fn is_rising(turns: [Int]) -> Bool {
  every later in 0..turns.size {
    every earlier in 0..later { turns[earlier] < turns[later] }
  }
}

spec fn without_box(numbering: Numbering, box: BoxId) -> [BoxId?] {
  numbering.map(answer => if answer == box { none } else { answer })
}

pub fn Sheet.new(labels: Numbering) -> Sheet {
  claim result.labels == labels and result.numbering == labels
  claim every turns in result.notes { turns.is_empty() }
  claim every box in result.chalk { box is none }

  Sheet {
    labels,
    numbering: labels,
    chalk: List.filled(labels.size, none),
    notes: List.filled(labels.size, List<Int>()),
  }
}

// Builds a sheet from saved marks, and leaves out any that the player couldn't have made.
pub fn Sheet.restore(
  labels: Numbering,
  numbering: Numbering,
  chalk: Numbering,
  notes: [List<Int>],
) -> Sheet {
  claim result.labels == labels

  // Each box gets back the notes that were saved for it, and no other box's.
  claim result.has_saved_notes(notes)

  // Each saved number goes back on its box, and a box that was saved with several keeps the last.
  claim every turn, answer in result.numbering {
    answer
      == (if labels[turn] is none {
        restored_box(numbering, numbering.size, labels, turn)
      } else {
        labels[turn]
      })
  }

  // So does each chalked one, unless it clashes with a label or ink.
  claim every turn, chalked in result.chalk {
    chalked == restored_box(chalk, chalk.size, result.numbering, turn)
  }

  var sheet = Sheet(labels)
  for box, turns in notes {
    invariant sheet.labels == labels and sheet.numbering == labels and not sheet.has_chalk()
    invariant sheet.has_saved_notes(notes[..box])

    spec earlier = sheet.notes
    distinct = Set.of(turns)
    for turn in distinct {
      invariant every other, kept in sheet.notes { other == box or kept == earlier[other] }
      invariant if box < labels.size {
        every noted: Int {
          sheet.notes[box].has(noted)
            == (may_mark(labels, box, noted) and turns.has(noted) and not _rest.has(noted))
        }
      }

      sheet.toggle_note(box, turn)
    }
  }

  for turn, answer in numbering {
    invariant not sheet.has_chalk()
    invariant every at, inked in sheet.numbering {
      labels[at] is not none or inked == restored_box(numbering, turn, labels, at)
    }

    // `write_in_ink` would rub out the notes that were pencilled after their number was taken.
    if answer is some(box) { sheet.write_in_ink_keeping_notes(box, turn) }
  }

  for turn, chalked in chalk {
    invariant every at, box in sheet.chalk { box == restored_box(chalk, turn, sheet.numbering, at) }

    if chalked is some(box) { sheet.write_in_chalk(box, turn) }
  }

  sheet
}

spec fn Sheet.has_saved_notes(self, saved: [List<Int>]) -> Bool {
  every box, turns in @notes {
    every turn: Int {
      turns.has(turn)
        == (may_mark(@labels, box, turn) and box < saved.size and saved[box].has(turn))
    }
  }
}

// The box that gets this turn's number back from the first `count` of the saved ones. A number that
// clashes with `taken` is left out, and a box that was saved with several keeps the last.
spec fn restored_box(saved: Numbering, count: Int, taken: Numbering, turn: Int) -> BoxId? {
  if turn < count and saved.get(turn) is some(some(box)) and may_mark(taken, box, turn) {
    is_moved_later = any later in turn + 1..count {
      saved.get(later) == some(some(box)) and may_mark(taken, box, later)
    }

    if is_moved_later { none } else { box }
  } else {
    none
  }
}

pub fn Sheet.turn_of(self, box: BoxId) -> Int? {
  claim if result is some(turn) { @numbering[turn] == box } else { not @numbering.has(some(box)) }

  @numbering.find(some(box))
}

pub fn Sheet.chalked_turn_of(self, box: BoxId) -> Int? {
  claim if result is some(turn) { @chalk[turn] == box } else { not @chalk.has(some(box)) }

  @chalk.find(some(box))
}

// The box that has this turn's number, whether on a label, in ink or in chalk.
pub fn Sheet.holder_of(self, turn: Int) -> BoxId? {
  require 0 <= turn < @labels.size

  if @chalk[turn] is none { @numbering[turn] } else { @chalk[turn] }
}

// Whether the box has a number of any kind, which covers its notes.
pub fn Sheet.has_number(self, box: BoxId) -> Bool {
  @numbering.has(some(box)) or @chalk.has(some(box))
}

pub fn Sheet.has_chalk(self) -> Bool {
  claim result == any box in @chalk { box is not none }

  @chalk.any(box => box is not none)
}

// Most sheets end up with no chalk, and the browser's storage is small.
pub fn Sheet.chalk_to_save(self) -> Numbering {
  if @has_chalk() { @chalk } else { [] }
}

pub fn Sheet.is_labelled(self, box: BoxId) -> Bool { @labels.has(some(box)) }

pub fn Sheet.is_blank(self) -> Bool {
  // A sheet with any mark on it, in ink, chalk or pencil, differs from a new one.
  claim result == (self == Sheet(@labels))

  @numbering == @labels and not @has_chalk() and @notes.all(turns => turns.is_empty())
}

// Whether this box and this turn are both left for the player to work out.
pub fn Sheet.is_open(self, box: BoxId, turn: Int) -> Bool {
  claim result == may_mark(@labels, box, turn)

  0 <= box < @labels.size and not @is_labelled(box) and @labels.get(turn) is some(none)
}

// Whether neither this box nor this turn has a label or ink.
pub fn Sheet.takes_chalk(self, box: BoxId, turn: Int) -> Bool {
  claim result == may_mark(@numbering, box, turn)

  @is_open(box, turn) and @numbering[turn] is none and @turn_of(box) is none
}

// Inks this turn's number on the box, in place of any that it had. Another box may lose it, and
// it's rubbed out of every other box's notes.
pub fn Sheet.write_in_ink(edit self, box: BoxId, turn: Int) {
  claim if (old self).is_open(box, turn) {
    every other, was in old @numbering {
      @numbering[other] == if other == turn { some(box) } else if was == box { none } else { was }
    }
  } else {
    self == old self
  }

  // Ink replaces any chalk on its box or its number, and other chalk stays.
  claim if (old self).is_open(box, turn) {
    every other, was in old @chalk {
      @chalk[other] == if other == turn or was == box { none } else { was }
    }
  }

  // Once the box is given the number, no other has a note of it. If it's refused, or the box had it
  // already, nothing changes.
  claim if (old self).is_open(box, turn) and (old @numbering)[turn] != box {
    every other, turns in @notes { other == box or not turns.has(turn) }
  } else {
    self == old self
  }

  // The player loses none of this box's notes, and no note of any other number.
  claim every other, was in old @notes {
    if other == box {
      @notes[other] == was
    } else {
      every noted: Int { noted == turn or @notes[other].has(noted) == was.has(noted) }
    }
  }

  before = @numbering
  @write_in_ink_keeping_notes(box, turn)
  @rub_out_notes_taken_since(before)
}

fn Sheet.write_in_ink_keeping_notes(edit self, box: BoxId, turn: Int) {
  if not @is_open(box, turn) { return }
  @unnumber(box)
  @chalk[turn] = none
  @numbering[turn] = box
}

// A number that's still on the same box leaves its notes, since they were pencilled on purpose.
fn Sheet.rub_out_notes_taken_since(edit self, before: Numbering) {
  require before.size == @numbering.size

  @notes = List.filled_by(@notes.size, box => {
    @notes[box].filter(turn => {
      holder = @numbering[turn]
      holder is none or holder == box or holder == before[turn]
    })
  })
}

// Chalks this turn's number on the box, in place of any chalk that either had.
pub fn Sheet.write_in_chalk(edit self, box: BoxId, turn: Int) {
  claim @numbering == old @numbering and @notes == old @notes
  claim if (old self).takes_chalk(box, turn) {
    every other, was in old @chalk {
      @chalk[other] == if other == turn { some(box) } else if was == box { none } else { was }
    }
  } else {
    self == old self
  }

  if not @takes_chalk(box, turn) { return }
  @unnumber(box)
  @chalk[turn] = box
}

pub fn Sheet.wipe_chalk(edit self) {
  claim @numbering == old @numbering and @notes == old @notes and not @has_chalk()

  @chalk.fill(none)
}

pub fn Sheet.inked_in(self) -> Sheet {
  claim result.labels == @labels and not result.has_chalk()

  // Each chalked number is now in ink on the same box, and no other number has changed.
  claim every turn, chalked in @chalk {
    result.numbering[turn] == if chalked is none { @numbering[turn] } else { chalked }
  }

  // A box loses just its notes of the numbers that were chalked on other boxes.
  claim every box, was in @notes {
    every noted: Int {
      is_taken = @chalk.get(noted) is some(some(holder)) and holder != box
      result.notes[box].has(noted) == (was.has(noted) and not is_taken)
    }
  }

  numbering = List.filled_by(@labels.size, turn => @holder_of(turn))
  var inked = Sheet { ..self, numbering, chalk: List.filled(@labels.size, none) }
  inked.rub_out_notes_taken_since(@numbering)
  inked
}

// Pencils this turn's number on the box, or rubs it out if it's there. Ink or chalk would hide the
// notes, so the box loses its number.
pub fn Sheet.toggle_note(edit self, box: BoxId, turn: Int) {
  claim every other, turns in old @notes { other == box or @notes[other] == turns }
  claim if (old self).is_open(box, turn) {
    was_showing = (old @notes)[box].has(turn)
      and not (old @numbering).has(some(box))
      and not (old @chalk).has(some(box))
    @numbering == without_box(old @numbering, box) and every noted: Int {
      @notes[box].has(noted)
        == if noted == turn { not was_showing } else { (old @notes)[box].has(noted) }
    }
  } else {
    self == old self
  }

  claim if (old self).is_open(box, turn) { @chalk == without_box(old @chalk, box) }

  if not @is_open(box, turn) { return }
  was_hidden = @has_number(box)
  @unnumber(box)
  if @notes[box].find(turn) is some(at) {
    if not was_hidden { _ = @notes[box].remove(at) }
  } else {
    @notes[box].push(turn)
    @notes[box].sort()
  }
}

// Rubs out the box's ink or chalk, which uncovers its notes. If it has no number, this rubs those
// out.
pub fn Sheet.rub_out(edit self, box: BoxId) {
  spec had_number = old @numbering.has(some(box)) or old @chalk.has(some(box))
  claim every other, turns in old @notes {
    if other == box and not had_number { @notes[other].is_empty() } else { @notes[other] == turns }
  }

  claim if @labels.has(some(box)) {
    self == old self
  } else {
    @numbering == without_box(old @numbering, box) and @chalk == without_box(old @chalk, box)
  }

  if @has_number(box) { @unnumber(box) } else if 0 <= box < @notes.size { @notes[box].clear() }
}

fn Sheet.unnumber(edit self, box: BoxId) {
  if @is_labelled(box) { return }
  @numbering = @numbering.map(answer => if answer == box { none } else { answer })
  @chalk = @chalk.map(chalked => if chalked == box { none } else { chalked })
}

// A sheet comes back from the browser's storage just as it was saved.
pub proof fn restores_exactly(sheet: Sheet) {
  claim if Sheet.restore(
    sheet.labels,
    sheet.numbering,
    sheet.chalk_to_save(),
    sheet.notes,
  ) returns restored {
    restored == sheet
  }

  if Sheet.restore(
    sheet.labels,
    sheet.numbering,
    sheet.chalk_to_save(),
    sheet.notes,
  ) returns restored {
    prove every box, turns in sheet.notes { restored.notes[box] == turns } by {
      same_members_sorted(restored.notes[box], turns, (a, b) => a < b)
    }
  }
}
