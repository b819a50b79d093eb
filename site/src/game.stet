// One job while it's being played: the picked box, the tool in hand, and what each control does.
import ./notices { noticeboard }
import ./rules/bay { BoxId }
import ./rules/deal { deal }
import ./rules/hint { hint_for }
import ./rules/job { Job }
import ./rules/mark { Mark, NextNumber, Press, Tool }
import ./rules/run { Run }
import ./rules/sheet { Sheet }
import ./words { refusal }
import ./worksheet { worksheet }

pub helper game(chosen: Job, notices: noticeboard) {
  live puzzle = deal(chosen.ship, chosen.number)

  pub live job = chosen
  pub live ship = chosen.ship
  pub live clues = @puzzle.clues
  pub live work = worksheet(chosen, @puzzle)
  pub live sheet = @work.sheet

  pub live run = Run.of(@puzzle, @sheet)
  pub live replay = @run.replay
  pub live standing = @run.standing
  pub live is_finished = @run.ink.standing == :finished
  pub live can_ink_in = @sheet.has_chalk() and not @standing.is_jam()

  pub var picked: BoxId? = none
  pub var in_hand = Tool.ink
  pub live next_number = NextNumber.of(@sheet, @replay, @in_hand, @picked)

  pub fn pick(box: BoxId?) { @picked = box }

  pub fn take_up(tool: Tool) { @in_hand = tool }

  // Takes this up, or ink if it's already in hand.
  pub fn switch(tool: Tool) {
    @in_hand = if @in_hand == tool { :ink } else { tool }
  }

  // Marks the picked box with this turn's number. If that can't be done, this picks the box that
  // has the number.
  pub fn press_number(turn: Int) {
    if @picked is some(box) {
      carry_out(Press.in_tally(Mark { tool: @in_hand, box, turn }, @sheet))
    } else if @sheet.holder_of(turn) is some(holder) {
      @picked = holder
    } else {
      notices.say("Pick a box first, and then its number.")
    }
  }

  pub fn give_next_number() {
    match @next_number {
      // Ink that's in the way is only refused on the newest sheet, where it may have gone.
      :ready(mark) | :meets_ink(mark) => carry_out(Press { mark, aim: :give_next })
      :meets_label(mark) => refuse(mark)
      :already_pencilled(_) | :nothing_to_give => {}
    }
  }

  fn carry_out(press: Press) {
    newest = @work.catch_up()
    marked = press.carried_out(newest, @replay) else return refuse(press.mark)
    @work.change_to(marked)
  }

  fn refuse(mark: Mark) {
    notices.say(refusal(@sheet, mark.box, mark.turn))
    @picked = @sheet.holder_of(mark.turn) else mark.box
  }

  pub fn rub_out() {
    box = @picked else return
    seen_numbers = (@sheet.turn_of(box), @sheet.chalked_turn_of(box))
    var next = @work.catch_up()

    // If another tab has changed the number, this would rub out marks that the player hasn't seen.
    if (next.turn_of(box), next.chalked_turn_of(box)) != seen_numbers { return }
    next.rub_out(box)
    @work.change_to(next)
  }

  pub fn take_hint() {
    var next = @work.catch_up()
    offer = hint_for(@puzzle, next.numbering) else return
    match offer {
      :rub_out(box, _) => next.rub_out(box)
      :write(box, turn, _) => next.write_in_ink(box, turn)
    }

    @picked = offer.box()
    @work.change_to(next, cause: :hint(offer))
  }

  pub fn wipe_chalk() {
    var next = @work.catch_up()
    next.wipe_chalk()
    @work.change_to(next)
  }

  pub fn ink_in() {
    newest = @work.catch_up()
    if @can_ink_in { @work.change_to(newest.inked_in()) }
  }

  pub fn clear() {
    newest = @work.catch_up()
    @work.change_to(Sheet(newest.labels))
  }
}
