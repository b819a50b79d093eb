// The state of one job while it's being played.
import extra/undo

import ./logbook
import ./rules/bay { BoxId }
import ./rules/change { Cause, Change }
import ./rules/deal { deal }
import ./rules/hint { Hint, hint_for }
import ./rules/job { Job }
import ./rules/mark { Mark, NextNumber, Press, Tool }
import ./rules/run { Run }
import ./rules/sheet { Sheet }
import ./words { refusal }

const time_for_a_notice = 5s

pub helper game(chosen: Job) {
  live puzzle = deal(chosen.ship, chosen.number)

  pub live job = chosen
  pub live ship = chosen.ship
  pub live clues = @puzzle.clues
  pub live record = logbook.record_of(chosen)
  pub live sheet = Sheet.restore(@clues.labels, @record.numbering, @record.chalk, @record.notes)

  pub live run = Run.of(@puzzle, @sheet)
  pub live replay = @run.replay
  pub live standing = @run.standing
  pub live is_finished = @run.ink.standing == :finished
  pub live can_ink_in = @sheet.has_chalk() and not @standing.is_jam()

  pub var picked: BoxId? = none
  pub var in_hand = Tool.ink
  pub var notice: Text? = none

  // The history leads up to `own_sheet`. If another tab has changed the sheet since, Undo would
  // erase that tab's work, so the history no longer counts.
  var history = undo.History<Sheet>.new()
  var own_sheet = @sheet
  pub live can_undo = @history.can_undo() and @own_sheet == @sheet
  pub live can_redo = @history.can_redo() and @own_sheet == @sheet

  // The hint that made the latest change, if one did.
  var last_cause = Cause.by_hand

  pub live hint: Hint? = if @last_cause is :hint(offer) and @own_sheet == @sheet {
    offer
  } else {
    none
  }

  pub live next_number = NextNumber.of(@sheet, @replay, @in_hand, @picked)

  pub fn pick(box: BoxId?) { @picked = box }

  pub fn take_up(tool: Tool) { @in_hand = tool }

  // Takes this up, or ink if it's already in hand.
  pub fn switch(tool: Tool) {
    @in_hand = if @in_hand == tool { :ink } else { tool }
  }

  pub action say(text: Text) {
    restart if running

    @notice = text
    await sleep(time_for_a_notice)
    @notice = none
  }

  pub fn hush() { @notice = none }

  // Marks the picked box with this turn's number. If that can't be done, this picks the box that
  // has the number.
  pub fn press_number(turn: Int) {
    if @picked is some(box) {
      carry_out(Press.in_tally(Mark { tool: @in_hand, box, turn }, @sheet))
    } else if @sheet.holder_of(turn) is some(holder) {
      @picked = holder
    } else {
      say("Pick a box first, and then its number.")
    }
  }

  pub fn give_next_number() {
    match @next_number {
      // Ink that's in the way is only refused on the newest sheet, where it may have gone.
      :ready(mark) | :meets_ink(mark) => carry_out(Press { mark, aim: :give_next })
      :meets_label(mark) => refuse(mark)
      :already_pencilled(_) | :nothing_to_give => {}
    }
  }

  fn carry_out(press: Press) {
    logbook.catch_up()
    marked = press.carried_out(@sheet, @replay) else return refuse(press.mark)
    change_to(marked)
  }

  fn refuse(mark: Mark) {
    say(refusal(@sheet, mark.box, mark.turn))
    @picked = @sheet.holder_of(mark.turn) else mark.box
  }

  pub fn rub_out() {
    box = @picked else return
    seen_numbers = (@sheet.turn_of(box), @sheet.chalked_turn_of(box))
    var next = newest_sheet()

    // If another tab has changed the number, this would rub out marks that the player hasn't seen.
    if (next.turn_of(box), next.chalked_turn_of(box)) != seen_numbers { return }
    next.rub_out(box)
    change_to(next)
  }

  pub fn take_hint() {
    var next = newest_sheet()
    offer = hint_for(@puzzle, next.numbering) else return
    match offer {
      :rub_out(box, _) => next.rub_out(box)
      :write(box, turn, _) => next.write_in_ink(box, turn)
    }

    @picked = offer.box()
    change_to(next, cause: :hint(offer))
  }

  pub fn wipe_chalk() {
    var next = newest_sheet()
    next.wipe_chalk()
    change_to(next)
  }

  pub fn ink_in() {
    logbook.catch_up()
    if @can_ink_in { change_to(@sheet.inked_in()) }
  }

  pub fn clear() {
    logbook.catch_up()
    change_to(Sheet(@clues.labels))
  }

  pub fn undo() {
    logbook.catch_up()
    if @can_undo and @history.undo(edit @own_sheet) { save(:undo_or_redo) }
  }

  pub fn redo() {
    logbook.catch_up()
    if @can_redo and @history.redo(edit @own_sheet) { save(:undo_or_redo) }
  }

  // A save replaces the job's whole sheet, so a change that began from an older one would erase
  // what another tab has written since.
  fn newest_sheet() -> Sheet {
    logbook.catch_up()
    @sheet
  }

  fn change_to(take next: Sheet, cause: Cause = :by_hand) {
    if next == @sheet { return }
    if @own_sheet != @sheet { @history.clear() }
    @history.record(@sheet)
    @own_sheet = next
    save(cause)
  }

  fn save(cause: Cause) {
    logbook.save(chosen, Change.of(@puzzle, before: @sheet, after: @own_sheet, cause: cause))
    @last_cause = cause
  }
}
