// One job's sheet as the logbook keeps it, which other tabs can change too, and this tab's Undo.
import extra/undo

import ./logbook
import ./rules/change { Cause, Change }
import ./rules/hint { Hint }
import ./rules/job { Job }
import ./rules/puzzle { Puzzle }
import ./rules/sheet { Sheet }

pub helper worksheet(job: Job, puzzle: Puzzle) {
  pub live record = logbook.record_of(job)

  pub live sheet =
    Sheet.restore(puzzle.clues.labels, @record.numbering, @record.chalk, @record.notes)

  // The history leads up to `own_sheet`. If another tab has changed the sheet since, Undo would
  // erase that tab's work, so the history no longer counts.
  var history = undo.History<Sheet>.new()
  var own_sheet = @sheet
  live is_own = @own_sheet == @sheet
  pub live can_undo = @history.can_undo() and @is_own
  pub live can_redo = @history.can_redo() and @is_own

  // The hint that made the latest change, if one did.
  var last_cause = Cause.by_hand
  pub live hint: Hint? = if @last_cause is :hint(offer) and @is_own { offer } else { none }

  // Takes in any save that this tab hasn't heard of, and returns the sheet. A save replaces the
  // job's whole sheet, so a change has to begin here, or it could erase another tab's work.
  pub fn catch_up() -> ignorable Sheet {
    logbook.read_again()
    @sheet
  }

  pub fn change_to(take next: Sheet, cause: Cause = :by_hand) {
    if next == @sheet { return }
    if not @is_own { @history.clear() }
    @history.record(@sheet)
    @own_sheet = next
    save(cause)
  }

  pub fn undo() {
    catch_up()
    if @can_undo and @history.undo(edit @own_sheet) { save(:undo_or_redo) }
  }

  pub fn redo() {
    catch_up()
    if @can_redo and @history.redo(edit @own_sheet) { save(:undo_or_redo) }
  }

  fn save(cause: Cause) {
    logbook.save(job, Change.of(puzzle, before: @sheet, after: @own_sheet, cause: cause))
    @last_cause = cause
  }
}
