// The driver's radio, which says where the job stands and offers the next step.
import icons { Icon }

import ../game { game }
import ../logbook { Loss }
import ../rules/mark { Mark }
import ../waiting_digit { OfferButton }
import ../words { explain, letter, load }

pub view Radio(play: game) {
  <div
    id="radio"
    class="paper"
    class.jam={play.standing.is_jam()}
    class.finished={play.is_finished}
  >
    <span class="speaker"><Icon name={icons.radio}/></span>
    <div role="status">
      <p id="report"><Report play={play}/></p>
      if logbook.loss_of(play.job) is some(loss) {
        <p class="trouble">{warning(loss)}</p>
      } else if play.work.hint is some(hint) {
        <p id="advice">"Hint: {explain(hint)}"</p>
      } else if play.sheet.is_blank() {
        <p id="advice">
          "Most labels have washed off. Pick a box, and then its number in the tally."
        </p>
      }
      if logbook.has_failed_to_save {
        <p class="trouble">"Your changes couldn't be saved on this device."</p>
      }
    </div>
    if not play.is_finished {
      <div class="row">
        <button on.click={play.take_hint()}><Icon name={icons.lightbulb}/>"Hint"</button>
        if play.standing != :finished { <NextNumberButton play={play}/> }
      </div>
    }
  </div>
}

view NextNumberButton(play: game) {
  <OfferButton
    id="next-number"
    class="primary"
    can_act={() => play.next_number is :ready(_)}
    on.act={play.give_next_number()}
  >
    match play.next_number {
      :ready(mark) | :already_pencilled(mark) => "{offer(mark)}"
      _ if play.standing.is_jam() => "Jammed"
      else => "Pick number {play.replay.turns() + 1}"
    }
  </OfferButton>
}

fn offer(mark: Mark) -> Text {
  (box, number) = (letter(mark.box), mark.turn + 1)
  if mark.tool == :pencil { "Pencil {number} on {box}" } else { "Make {box} number {number}" }
}

table warning(loss: Loss) -> Str {
  :everything       => "Your saved work couldn't be read, so every job is blank."
  :this_job         => "This job's saved work couldn't be read, so its sheet is blank."
  :perhaps_this_job => "Some saved work couldn't be read, and it may have been this job's."
}

view Report(play: game) {
  turn = play.replay.turns()
  number = turn + 1
  logged = play.clues.log.get(turn) else 0
  jam = if play.run.is_dry() { "The dry run jams" } else { "Jammed" }

  match play.standing {
    :finished if play.run.is_dry() => {
      <b>"The dry run brings every box ashore."</b>
      " Ink it in to finish the job."
    }
    :finished => {
      <b>"The tally agrees."</b>
      " Every box is ashore, in its proper order."
    }
    :waiting => {
      <b>"Which box is number {number}?"</b>
      " The tally says it had {load(logged)} on top when its turn came."
    }
    :dead_end => {
      <b>"{jam} on turn {number}."</b>
      " No unlabelled box has {load(logged)} on top, so an earlier number is wrong."
    }
    :mismatch(box) => {
      found = play.replay.last_bay().blockers(box) else panic("a box has only one number")
      <b>"{jam} on turn {number}."</b>
      " {letter(box)} has {load(found)} on top, but the tally calls for {logged}."
      if play.sheet.is_labelled(box) { " Its label is right, so an earlier number is wrong." }
    }
  }
  if play.run.is_dry() and play.standing.is_jam() { " This jam isn't counted." }
}
