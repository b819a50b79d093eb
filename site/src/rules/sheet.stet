// What the player has written: numbers in ink, which the crane follows, and notes in pencil.
import ./bay { BoxId }
import ./clues { Numbering }

// `numbering` has the labels as well as the player's answers. `notes` has a list of turns for each
// box. Both go by a box's identity and not its place, so they follow it wherever it's moved.
pub type Sheet {
  pub readonly labels: Numbering,
  pub readonly numbering: Numbering,
  pub readonly notes: List<List<Int>>,
}
  claim @numbering.size == @labels.size and @notes.size == @labels.size
  // A label is never changed or rubbed out.
  claim every method { @labels == old @labels }
  claim every turn, label in @labels { label is none or @numbering[turn] == label }
  // A box that the player has numbered has no second number.
  claim every turn, box in @numbering {
    every other, other_box in @numbering {
      box is none or @labels[turn] is not none or other == turn or other_box != box
    }
  }
  // The player's marks are only on boxes and turns that have lost their labels.
  claim every turn, answer in @numbering {
    if answer is some(box) and @labels[turn] is none { may_mark(@labels, box, turn) }
  }
  claim every box, turns in @notes {
    every turn in turns { may_mark(@labels, box, turn) }
  }
  // A box's notes are in rising order, so none is there twice.
  claim every turns in @notes { is_rising(turns) }

spec fn may_mark(labels: Numbering, box: BoxId, turn: Int) -> Bool {
  0 <= box < labels.size
    and 0 <= turn < labels.size
    and labels[turn] is none
    and every label in labels { label != box }
}

spec fn is_rising(turns: [Int]) -> Bool {
  every later in 0..turns.size {
    every earlier in 0..later { turns[earlier] < turns[later] }
  }
}

spec fn without_box(numbering: Numbering, box: BoxId) -> [BoxId?] {
  numbering.map(answer => if answer == box { none } else { answer })
}

pub fn Sheet.new(labels: Numbering) -> Sheet {
  claim result.labels == labels and result.numbering == labels
  claim every turns in result.notes { turns.is_empty() }

  Sheet { labels, numbering: labels, notes: List.filled(labels.size, List<Int>()) }
}

// Builds a sheet from saved marks, and leaves out any that the player couldn't have made.
pub fn Sheet.restore(labels: Numbering, numbering: Numbering, notes: [List<Int>]) -> Sheet {
  claim result.labels == labels

  // Each box gets back the notes that were saved for it, and no other box's.
  claim result.has_saved_notes(notes)

  // Each saved number goes back on its box, and a box that was saved with several keeps the last.
  claim result.has_saved_numbers(numbering, numbering.size)

  var sheet = Sheet(labels)
  for box, turns in notes {
    invariant sheet.labels == labels and sheet.numbering == labels
    invariant sheet.has_saved_notes(notes[..box])

    spec earlier = sheet.notes
    distinct = Set.of(turns)
    for turn in distinct {
      invariant every other, kept in sheet.notes { other == box or kept == earlier[other] }
      invariant if box < labels.size {
        every noted: Int {
          sheet.notes[box].has(noted)
            == (may_mark(labels, box, noted) and turns.has(noted) and not _rest.has(noted))
        }
      }

      sheet.toggle_note(box, turn)
    }
  }

  for turn, answer in numbering {
    invariant sheet.has_saved_numbers(numbering, turn)

    if answer is some(box) { sheet.write(box, turn) }
  }

  sheet
}

spec fn Sheet.has_saved_notes(self, saved: [List<Int>]) -> Bool {
  every box, turns in @notes {
    every turn: Int {
      turns.has(turn)
        == (may_mark(@labels, box, turn) and box < saved.size and saved[box].has(turn))
    }
  }
}

// This goes by just the first `count` of the saved numbers.
spec fn Sheet.has_saved_numbers(self, saved: Numbering, count: Int) -> Bool {
  every turn, answer in @numbering {
    if turn < count and saved.get(turn) is some(some(box)) and may_mark(@labels, box, turn) {
      is_moved_later = any later in turn + 1..count {
        saved.get(later) == some(some(box)) and may_mark(@labels, box, later)
      }

      if is_moved_later { answer is none } else { answer == box }
    } else {
      answer == @labels[turn]
    }
  }
}

pub fn Sheet.turn_of(self, box: BoxId) -> Int? {
  claim if result is some(turn) { @numbering[turn] == box } else { not @numbering.has(some(box)) }

  @numbering.find(some(box))
}

pub fn Sheet.is_labelled(self, box: BoxId) -> Bool { @labels.has(some(box)) }

pub fn Sheet.is_blank(self) -> Bool {
  // A sheet with any mark on it, in ink or in pencil, differs from a new one.
  claim result == (self == Sheet(@labels))

  @numbering == @labels and @notes.all(turns => turns.is_empty())
}

// Whether this box and this turn are both left for the player to work out.
pub fn Sheet.is_open(self, box: BoxId, turn: Int) -> Bool {
  claim result == may_mark(@labels, box, turn)

  0 <= box < @labels.size and not @is_labelled(box) and @labels.get(turn) is some(none)
}

// Gives the box this turn's number, in place of any that it had. Another box may lose it.
pub fn Sheet.write(edit self, box: BoxId, turn: Int) {
  claim @notes == old @notes
  claim if (old self).is_open(box, turn) {
    every other, was in old @numbering {
      @numbering[other] == if other == turn { some(box) } else if was == box { none } else { was }
    }
  } else {
    self == old self
  }

  if not @is_open(box, turn) { return }
  @unnumber(box)
  @numbering[turn] = box
}

// Pencils this turn's number on the box, or rubs it out if it's there. Ink would hide the notes, so
// the box loses its number.
pub fn Sheet.toggle_note(edit self, box: BoxId, turn: Int) {
  claim every other, turns in old @notes { other == box or @notes[other] == turns }
  claim if (old self).is_open(box, turn) {
    was_showing = (old @notes)[box].has(turn) and not (old @numbering).has(some(box))
    @numbering == without_box(old @numbering, box) and every noted: Int {
      @notes[box].has(noted)
        == if noted == turn { not was_showing } else { (old @notes)[box].has(noted) }
    }
  } else {
    self == old self
  }

  if not @is_open(box, turn) { return }
  was_hidden = @turn_of(box) is not none
  @unnumber(box)
  if @notes[box].find(turn) is some(at) {
    if not was_hidden { _ = @notes[box].remove(at) }
  } else {
    @notes[box].push(turn)
    @notes[box].sort()
  }
}

// Rubs out the box's number, which uncovers its notes. If it has no number, this rubs those out.
pub fn Sheet.erase(edit self, box: BoxId) {
  spec had_number = old @numbering.has(some(box))
  claim every other, turns in old @notes {
    if other == box and not had_number { @notes[other].is_empty() } else { @notes[other] == turns }
  }

  claim if @labels.has(some(box)) {
    self == old self
  } else {
    @numbering == without_box(old @numbering, box)
  }

  if @turn_of(box) is not none {
    @unnumber(box)
  } else if 0 <= box < @notes.size {
    @notes[box].clear()
  }
}

fn Sheet.unnumber(edit self, box: BoxId) {
  if @is_labelled(box) { return }
  @numbering = @numbering.map(answer => if answer == box { none } else { answer })
}

// A sheet comes back from the browser's storage just as it was saved.
pub proof fn restores_exactly(sheet: Sheet) {
  claim if Sheet.restore(sheet.labels, sheet.numbering, sheet.notes) returns restored {
    restored == sheet
  }

  if Sheet.restore(sheet.labels, sheet.numbering, sheet.notes) returns restored {
    prove every box, turns in sheet.notes { restored.notes[box] == turns } by {
      same_members_sorted(restored.notes[box], turns, (a, b) => a < b)
    }
  }
}
