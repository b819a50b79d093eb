// What a change to the sheet counts as.
import ./hint { Hint }
import ./progress { Progress, Standing }
import ./puzzle { Puzzle }
import ./sheet { Sheet }

// `by_hand` covers all that the player does afresh, from making a mark to clearing the sheet.
pub type Cause = by_hand | hint(Hint) | undo_or_redo

// The sheet as a change leaves it, and what that adds to its job's record.
pub data Change { sheet: Sheet, solves_job: Bool, is_jam: Bool, is_hint: Bool, is_dry_run: Bool }

pub fn Change.of(puzzle: Puzzle, before: Sheet, after: Sheet, cause: Cause) -> Change {
  require before.labels == puzzle.clues.labels and after.labels == puzzle.clues.labels
  claim result.sheet == after

  // Going back to a jam, a hint or a dry run doesn't count as another.
  claim if cause == :undo_or_redo { not (result.is_jam or result.is_hint or result.is_dry_run) }

  // Only the original numbers, on labels or in ink, solve a job.
  claim result.solves_job
    == every turn, box in puzzle.solution.order { after.numbering[turn] == box }

  // No jam is counted unless the ink has changed.
  claim if after.numbering == before.numbering { not result.is_jam }

  standing = standing_of_ink(puzzle, after)
  is_counted = cause != :undo_or_redo
  Change {
    sheet: after,
    solves_job: standing == :finished,
    is_jam: is_counted and standing.is_jam() and not standing_of_ink(puzzle, before).is_jam(),
    is_hint: cause is :hint(_),
    is_dry_run: is_counted and after.has_chalk() and not before.has_chalk(),
  }
}

fn standing_of_ink(puzzle: Puzzle, sheet: Sheet) -> Standing {
  require sheet.labels == puzzle.clues.labels

  Progress.of(puzzle, sheet.numbering).standing
}
