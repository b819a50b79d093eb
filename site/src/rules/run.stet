// The crane's run over labels, ink and chalk together. Whatever the ink alone wouldn't do is a dry
// run.
import ./progress { Progress, Standing }
import ./puzzle { Puzzle }
import ./replay { Replay }
import ./sheet { Sheet }

// `replay` and `standing` are what the player is shown. `ink` goes by the labels and the ink alone,
// and is what counts.
pub data Run { replay: Replay, standing: Standing, ink: Progress }

pub fn Run.of(puzzle: Puzzle, sheet: Sheet) -> Run {
  require sheet.labels == puzzle.clues.labels

  // Chalk has no say in what counts.
  claim result.ink == Progress.of(puzzle, sheet.numbering)

  // The boxes move, and stop, as they would if the chalk were ink. The reason for stopping is the
  // same too, unless the ink alone jams, and then that jam is reported.
  claim if sheet.inked_in() returns inked and Progress.of(puzzle, inked.numbering) returns trial {
    result.replay == trial.replay
      and result.standing
        == if result.ink.standing.is_jam() { result.ink.standing } else { trial.standing }
  }

  // Chalk only takes the crane on from where the ink leaves it. It changes no bay that the ink
  // reaches, and hides no jam of the ink's.
  claim result.ink.replay.turns() <= result.replay.turns()
  claim every turn, bay in result.ink.replay.bays { result.replay.bays[turn] == bay }
  claim if result.ink.standing != :waiting {
    result.standing == result.ink.standing and result.replay.turns() == result.ink.replay.turns()
  }

  ink = Progress.of(puzzle, sheet.numbering)
  all_numbers = sheet.inked_in().numbering
  trial = Progress.of(puzzle, all_numbers)
  prove every turn, box in ink.replay.order { all_numbers[turn] == box }
  prove every turn in 0..=ink.replay.turns() {
    turn <= trial.replay.turns() and trial.replay.bays[turn] == ink.replay.bays[turn]
  }

  standing = if ink.standing.is_jam() { ink.standing } else { trial.standing }
  Run { replay: trial.replay, standing, ink }
}

// Whether it's only with chalk that the crane has jammed, or has finished.
pub fn Run.is_dry(self) -> Bool { @standing != @ink.standing }

// Whether the ink alone doesn't reach the bay before this turn.
pub fn Run.needs_chalk_for(self, turn: Int) -> Bool { turn > @ink.replay.turns() }

// Across labels, ink and chalk, no box has two numbers, and no number is on two boxes.
pub proof fn numbers_are_unique(puzzle: Puzzle, sheet: Sheet) {
  require sheet.labels == puzzle.clues.labels
  claim every turn, box in sheet.chalk { box is none or sheet.numbering[turn] is none }
  claim every turn in 0..sheet.labels.size {
    every other in 0..turn {
      sheet.holder_of(turn) is none or sheet.holder_of(turn) != sheet.holder_of(other)
    }
  }

  prove every turn, answer in sheet.numbering {
    every other in 0..turn { answer is none or sheet.numbering[other] != answer }
  } by {
    if answer is some(box) { progress.box_has_one_number(puzzle, sheet, turn, box) }
  }
}
