// The state of one job while it's being played.
import extra/undo

import ./logbook
import ./rules/bay { BoxId }
import ./rules/deal { deal }
import ./rules/hint { Hint, hint_for }
import ./rules/job { Job }
import ./rules/progress { Progress }
import ./rules/sheet { Sheet }
import ./words { refusal }

const time_for_a_notice = 5s

pub helper game(chosen: Job) {
  live puzzle = deal(chosen.ship, chosen.number)

  pub live job = chosen
  pub live ship = chosen.ship
  pub live clues = @puzzle.clues
  pub live record = logbook.record_of(chosen)
  pub live sheet = Sheet.restore(@clues.labels, @record.numbering, [], @record.notes)

  live progress = Progress.of(@puzzle, @sheet.numbering)
  pub live replay = @progress.replay
  pub live standing = @progress.standing

  pub var picked: BoxId? = none
  pub var is_pencil = false
  pub var notice: Text? = none

  // The history leads up to `own_sheet`. If another tab has changed the sheet since, Undo would
  // erase that tab's work, so the history no longer counts.
  var history = undo.History<Sheet>.new()
  var own_sheet = @sheet
  pub live can_undo = @history.can_undo() and @own_sheet == @sheet
  pub live can_redo = @history.can_redo() and @own_sheet == @sheet

  // The hint that made the latest change, if one did.
  var last_hint: Hint? = none
  pub live hint = if @own_sheet == @sheet { @last_hint } else { none }

  // The picked box, if it could be given the number at which the crane has stopped.
  pub live next_to_unload: BoxId? = {
    turn = @replay.turns()
    if @picked is some(box)
        and not @replay.order.has(box)
        and @sheet.is_open(box, turn)
        and @sheet.turn_of(box) != turn {
      box
    } else {
      none
    }
  }

  pub fn pick(box: BoxId?) { @picked = box }

  pub fn use_pencil(is_on: Bool) { @is_pencil = is_on }

  pub action say(text: Text) {
    restart if running

    @notice = text
    await sleep(time_for_a_notice)
    @notice = none
  }

  pub fn hush() { @notice = none }

  // Writes or pencils this turn's number on the picked box. If it can't be written, this picks the
  // box that has it.
  pub fn press_number(turn: Int) {
    if @picked is some(box) {
      if @sheet.is_open(box, turn) { mark(box, turn) } else { refuse(box, turn) }
    } else if @sheet.numbering[turn] is some(holder) {
      @picked = holder
    } else {
      say("Pick a box first, and then its number.")
    }
  }

  fn refuse(box: BoxId, turn: Int) {
    say(refusal(@sheet, box, turn))
    @picked = @sheet.numbering[turn] else box
  }

  // A press puts a mark on or takes it off, going by what the player saw. If another tab has done
  // that since, doing it again would take it back.
  fn mark(box: BoxId, turn: Int) {
    was_showing = is_showing(box, turn)
    var next = newest_sheet()
    if is_showing(box, turn) != was_showing { return }
    if @is_pencil {
      next.toggle_note(box, turn)
    } else if was_showing {
      next.erase(box)
    } else {
      next.write(box, turn)
    }

    change_to(next)
  }

  fn is_showing(box: BoxId, turn: Int) -> Bool {
    number = @sheet.turn_of(box)
    if @is_pencil { number is none and @sheet.notes[box].has(turn) } else { number == turn }
  }

  pub fn unload_picked() {
    box = @next_to_unload else return
    turn = @replay.turns()
    var next = newest_sheet()
    next.write(box, turn)
    change_to(next)
  }

  pub fn erase() {
    box = @picked else return
    seen_number = @sheet.turn_of(box)
    var next = newest_sheet()

    // If another tab has changed the number, this would rub out marks that the player hasn't seen.
    if next.turn_of(box) != seen_number { return }
    next.erase(box)
    change_to(next)
  }

  pub fn take_hint() {
    var next = newest_sheet()
    offer = hint_for(@puzzle, next.numbering) else return
    match offer {
      :rub_out(box, _) => next.erase(box)
      :write(box, turn, _) => next.write(box, turn)
    }

    @picked = offer.box()
    change_to(next, by_hint: offer)
  }

  pub fn clear() {
    logbook.catch_up()
    change_to(Sheet(@clues.labels))
  }

  pub fn undo() {
    logbook.catch_up()
    if @can_undo and @history.undo(edit @own_sheet) { save() }
  }

  pub fn redo() {
    logbook.catch_up()
    if @can_redo and @history.redo(edit @own_sheet) { save() }
  }

  // A save replaces the job's whole sheet, so a change that began from an older one would erase
  // what another tab has written since.
  fn newest_sheet() -> Sheet {
    logbook.catch_up()
    @sheet
  }

  fn change_to(take next: Sheet, take by_hint: Hint? = none) {
    if next == @sheet { return }
    if @own_sheet != @sheet { @history.clear() }
    @history.record(@sheet)
    @own_sheet = next
    save(is_new: true, by_hint: by_hint)
  }

  // Going back to a jam by Undo or Redo doesn't count as another.
  fn save(is_new: Bool = false, take by_hint: Hint? = none) {
    after = Progress.of(@puzzle, @own_sheet.numbering).standing
    is_jam = is_new and after.is_jam() and not @standing.is_jam()
    logbook.save(
      chosen,
      @own_sheet,
      after == :finished,
      is_jam: is_jam,
      is_hint: by_hint is not none,
    )
    @last_hint = by_hint
  }
}
