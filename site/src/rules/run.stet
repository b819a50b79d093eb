// The crane's run over labels, ink and chalk together. Whatever the ink alone wouldn't do is a dry
// run.
import ./progress { Progress, Standing }
import ./puzzle { Puzzle }
import ./replay { Replay }
import ./sheet { Sheet }

// `replay` and `standing` are what the player is shown. `ink` goes by the labels and the ink alone,
// and is what counts.
pub data Run { replay: Replay, standing: Standing, ink: Progress }

pub fn Run.of(puzzle: Puzzle, sheet: Sheet) -> Run {
  require sheet.labels == puzzle.clues.labels

  // Chalk has no say in what counts.
  claim result.ink == Progress.of(puzzle, sheet.numbering)

  // The boxes move, and stop, as they would if the chalk were ink. The reason for stopping is the
  // same too, unless the ink alone jams, and then that jam is reported.
  claim if sheet.inked_in() returns inked and Progress.of(puzzle, inked.numbering) returns trial {
    result.replay == trial.replay
      and result.standing
        == if result.ink.standing.is_jam() { result.ink.standing } else { trial.standing }
  }

  ink = Progress.of(puzzle, sheet.numbering)
  trial = Progress.of(puzzle, sheet.inked_in().numbering)
  standing = if ink.standing.is_jam() { ink.standing } else { trial.standing }
  Run { replay: trial.replay, standing, ink }
}

// Whether it's only with chalk that the crane has jammed, or has finished.
pub fn Run.is_dry(self) -> Bool { @standing != @ink.standing }

// Whether the ink alone doesn't reach the bay before this turn.
pub fn Run.needs_chalk_for(self, turn: Int) -> Bool { turn > @ink.replay.turns() }
