// The state of one job while it's being played.
import extra/undo

import ./logbook
import ./rules/bay { BoxId }
import ./rules/change { Cause, Change }
import ./rules/deal { deal }
import ./rules/hint { Hint, hint_for }
import ./rules/job { Job }
import ./rules/run { Run }
import ./rules/sheet { Sheet }
import ./words { refusal }

const time_for_a_notice = 5s

// What the player is writing with.
pub type Tool = ink | pencil | chalk

pub helper game(chosen: Job) {
  live puzzle = deal(chosen.ship, chosen.number)

  pub live job = chosen
  pub live ship = chosen.ship
  pub live clues = @puzzle.clues
  pub live record = logbook.record_of(chosen)
  pub live sheet = Sheet.restore(@clues.labels, @record.numbering, @record.chalk, @record.notes)

  pub live run = Run.of(@puzzle, @sheet)
  pub live replay = @run.replay
  pub live standing = @run.standing
  pub live is_finished = @run.ink.standing == :finished
  pub live can_ink_in = @sheet.has_chalk() and not @standing.is_jam()

  pub var picked: BoxId? = none
  pub var in_hand = Tool.ink
  pub var notice: Text? = none

  // The history leads up to `own_sheet`. If another tab has changed the sheet since, Undo would
  // erase that tab's work, so the history no longer counts.
  var history = undo.History<Sheet>.new()
  var own_sheet = @sheet
  pub live can_undo = @history.can_undo() and @own_sheet == @sheet
  pub live can_redo = @history.can_redo() and @own_sheet == @sheet

  // The hint that made the latest change, if one did.
  var last_cause = Cause.by_hand

  pub live hint: Hint? = if @last_cause is :hint(offer) and @own_sheet == @sheet {
    offer
  } else {
    none
  }

  // The next number is the one at which the crane has stopped. This is the picked box, if it could
  // have that from the tool in hand.
  pub live next_to_number: BoxId? = {
    if @picked is some(box) and not @replay.order.has(box) and can_take(box, @replay.turns()) {
      box
    } else {
      none
    }
  }

  pub live can_give_next_number = @next_to_number is some(box) and lacks(box, @replay.turns())

  pub fn pick(box: BoxId?) { @picked = box }

  pub fn take_up(tool: Tool) { @in_hand = tool }

  // Takes this up, or ink if it's already in hand.
  pub fn switch(tool: Tool) {
    @in_hand = if @in_hand == tool { :ink } else { tool }
  }

  pub action say(text: Text) {
    restart if running

    @notice = text
    await sleep(time_for_a_notice)
    @notice = none
  }

  pub fn hush() { @notice = none }

  // Marks the picked box with this turn's number. If that can't be done, this picks the box that
  // has the number.
  pub fn press_number(turn: Int) {
    if @picked is some(box) {
      mark(box, turn)
    } else if @sheet.holder_of(turn) is some(holder) {
      @picked = holder
    } else {
      say("Pick a box first, and then its number.")
    }
  }

  fn can_take(box: BoxId, turn: Int) -> Bool {
    if @in_hand == :chalk { @sheet.takes_chalk(box, turn) } else { @sheet.is_open(box, turn) }
  }

  fn refuse(box: BoxId, turn: Int) {
    say(refusal(@sheet, box, turn))
    @picked = @sheet.holder_of(turn) else box
  }

  // A press puts a mark on or takes it off, going by what the player saw. If another tab has done
  // that since, doing it again would take it back.
  fn mark(box: BoxId, turn: Int) {
    was_showing = is_showing(box, turn)
    var next = newest_sheet()
    if not can_take(box, turn) { return refuse(box, turn) }
    if is_showing(box, turn) != was_showing { return }
    match @in_hand {
      :pencil => next.toggle_note(box, turn)
      :ink | :chalk if was_showing => next.rub_out(box)
      :ink => next.write_in_ink(box, turn)
      :chalk => next.write_in_chalk(box, turn)
    }

    change_to(next)
  }

  fn is_showing(box: BoxId, turn: Int) -> Bool {
    match @in_hand {
      :pencil => not @sheet.has_number(box) and @sheet.notes[box].has(turn)
      :ink => @sheet.turn_of(box) == turn
      :chalk => @sheet.chalked_turn_of(box) == turn
    }
  }

  // Whether the box is still aboard, and doesn't show this turn's number.
  fn lacks(box: BoxId, turn: Int) -> Bool {
    not @replay.order.has(box) and not is_showing(box, turn)
  }

  // This is a press of the next number that never takes it off, and marks no box that's ashore,
  // either as the player saw the sheet or as another tab has left it.
  pub fn give_next_number() {
    box = @picked else return
    turn = @replay.turns()
    if turn == @clues.turns() { return }
    if not @sheet.is_open(box, turn) { return refuse(box, turn) }
    if not lacks(box, turn) { return }
    logbook.catch_up()
    if lacks(box, turn) { mark(box, turn) }
  }

  pub fn rub_out() {
    box = @picked else return
    seen_numbers = (@sheet.turn_of(box), @sheet.chalked_turn_of(box))
    var next = newest_sheet()

    // If another tab has changed the number, this would rub out marks that the player hasn't seen.
    if (next.turn_of(box), next.chalked_turn_of(box)) != seen_numbers { return }
    next.rub_out(box)
    change_to(next)
  }

  pub fn take_hint() {
    var next = newest_sheet()
    offer = hint_for(@puzzle, next.numbering) else return
    match offer {
      :rub_out(box, _) => next.rub_out(box)
      :write(box, turn, _) => next.write_in_ink(box, turn)
    }

    @picked = offer.box()
    change_to(next, cause: :hint(offer))
  }

  pub fn wipe_chalk() {
    var next = newest_sheet()
    next.wipe_chalk()
    change_to(next)
  }

  pub fn ink_in() {
    logbook.catch_up()
    if @can_ink_in { change_to(@sheet.inked_in()) }
  }

  pub fn clear() {
    logbook.catch_up()
    change_to(Sheet(@clues.labels))
  }

  pub fn undo() {
    logbook.catch_up()
    if @can_undo and @history.undo(edit @own_sheet) { save(:undo_or_redo) }
  }

  pub fn redo() {
    logbook.catch_up()
    if @can_redo and @history.redo(edit @own_sheet) { save(:undo_or_redo) }
  }

  // A save replaces the job's whole sheet, so a change that began from an older one would erase
  // what another tab has written since.
  fn newest_sheet() -> Sheet {
    logbook.catch_up()
    @sheet
  }

  fn change_to(take next: Sheet, cause: Cause = :by_hand) {
    if next == @sheet { return }
    if @own_sheet != @sheet { @history.clear() }
    @history.record(@sheet)
    @own_sheet = next
    save(cause)
  }

  fn save(cause: Cause) {
    logbook.save(chosen, Change.of(@puzzle, before: @sheet, after: @own_sheet, cause: cause))
    @last_cause = cause
  }
}
