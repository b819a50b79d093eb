// What the player is told about a job.
import ./bay { Bay, BoxId }

// The rules count turns from 0, so the box that leaves on turn 0 is the one that's numbered 1.
// A numbering has the box for each turn, where that's known.
pub type Numbering = List<BoxId?>

// `log` has the count of blockers that were moved on each turn, and `labels` has the numbers that
// can still be read.
pub data Clues { start: Bay, log: List<Int>, labels: Numbering } where labels.size == log.size

pub fn Clues.turns(self) -> Int { @log.size }

pub fn Clues.label_count(self) -> Int { @labels.count(label => label is not none) }

// The bay after this box leaves on this turn, or none if the clues say that it can't.
pub fn Clues.step(self, bay: Bay, turn: Int, box: BoxId) -> Bay? {
  require 0 <= turn < @log.size
  spec agrees_with_labels = every labelled, label in @labels {
    label is none or (label == box) == (labelled == turn)
  }

  claim if bay.blockers(box) == @log[turn] and agrees_with_labels { result is not none }
  claim if result is not none {
    result == bay.without(box) and (@labels[turn] is none or @labels[turn] == box)
  }

  // No box leaves against the log, or on an open turn when its label says another.
  claim if result is not none {
    bay.blockers(box) == @log[turn] and (@labels[turn] is not none or not @labels.has(box))
  }

  if bay.blockers(box) != @log[turn] { return none }
  fits_labels = if @labels[turn] is some(label) { label == box } else { not @labels.has(box) }
  if fits_labels { bay.without(box) } else { none }
}

// The boxes that could leave on this turn, going by that turn's clues alone.
pub fn Clues.choices(self, bay: Bay, turn: Int) -> List<BoxId> {
  require 0 <= turn < @log.size
  claim every box: BoxId { result.has(box) == (@step(bay, turn, box) is not none) }

  bay.buried_under(@log[turn]).filter(box => @step(bay, turn, box) is not none)
}
