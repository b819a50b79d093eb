// What the player has written: numbers in ink, which the crane follows, and notes in pencil.
import ./bay { BoxId }
import ./clues { Numbering }

// `numbering` has the labels as well as the player's answers. `notes` has a list of turns for each
// box. Both go by a box's identity and not its place, so they follow it wherever it's moved.
pub type Sheet {
  pub readonly labels: Numbering,
  pub readonly numbering: Numbering,
  pub readonly notes: List<List<Int>>,
}
  claim @numbering.size == @labels.size and @notes.size == @labels.size
  // A label is never changed or rubbed out.
  claim every method { @labels == old @labels }
  claim every turn, label in @labels { label is none or @numbering[turn] == label }
  // A box that the player has numbered has no second number.
  claim every turn, box in @numbering {
    every other, other_box in @numbering {
      box is none or @labels[turn] is not none or other == turn or other_box != box
    }
  }

pub fn Sheet.new(labels: Numbering) -> Sheet {
  Sheet { labels, numbering: labels, notes: List.filled(labels.size, List<Int>()) }
}

// Builds a sheet from saved marks, and leaves out any that the player couldn't have made.
pub fn Sheet.restore(labels: Numbering, numbering: Numbering, notes: [List<Int>]) -> Sheet {
  var sheet = Sheet(labels)
  for box, turns in notes {
    for turn in Set.of(turns) { sheet.toggle_note(box, turn) }
  }

  for turn, answer in numbering {
    if answer is some(box) { sheet.write(box, turn) }
  }

  sheet
}

pub fn Sheet.turn_of(self, box: BoxId) -> Int? { @numbering.find(some(box)) }

pub fn Sheet.is_labelled(self, box: BoxId) -> Bool { @labels.has(some(box)) }

pub fn Sheet.is_blank(self) -> Bool {
  @numbering == @labels and @notes.all(turns => turns.is_empty())
}

// Whether this box and this turn are both left for the player to work out.
pub fn Sheet.is_open(self, box: BoxId, turn: Int) -> Bool {
  0 <= box < @labels.size and not @is_labelled(box) and @labels.get(turn) is some(none)
}

// Gives the box this turn's number, in place of any that it had. Another box may lose it.
pub fn Sheet.write(edit self, box: BoxId, turn: Int) {
  claim @notes == old @notes
  claim if (old self).is_open(box, turn) {
    every other, was in old @numbering {
      @numbering[other] == if other == turn { some(box) } else if was == box { none } else { was }
    }
  } else {
    self == old self
  }

  if not @is_open(box, turn) { return }
  @unnumber(box)
  @numbering[turn] = box
}

// Pencils this turn's number on the box, or rubs it out if it's there. Ink would hide the notes, so
// the box loses its number.
pub fn Sheet.toggle_note(edit self, box: BoxId, turn: Int) {
  claim every other, turns in old @notes { other == box or @notes[other] == turns }

  if not @is_open(box, turn) { return }
  was_hidden = @turn_of(box) is not none
  @unnumber(box)
  if @notes[box].find(turn) is some(at) {
    if not was_hidden { _ = @notes[box].remove(at) }
  } else {
    @notes[box].push(turn)
    @notes[box].sort()
  }
}

// Rubs out the box's number, which uncovers its notes. If it has no number, this rubs those out.
pub fn Sheet.erase(edit self, box: BoxId) {
  if @turn_of(box) is not none {
    @unnumber(box)
  } else if 0 <= box < @notes.size {
    @notes[box].clear()
  }
}

fn Sheet.unnumber(edit self, box: BoxId) {
  if @is_labelled(box) { return }
  @numbering = @numbering.map(answer => if answer == box { none } else { answer })
}
