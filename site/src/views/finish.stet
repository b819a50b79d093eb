// What's shown once the last box is ashore.
import icons { Icon }

import ../game { game }
import ../rules/saves { Record }
import ./harbor { Harbor }
import ./masthead { JobLink }

pub view Certificate(play: game) {
  boxes = play.clues.turns()

  <div id="certificate" class="paper">
    <strong class="stamp" class.clean={play.work.record.is_clean()}>
      if play.work.record.is_clean() { "Clean tally" } else { "Tally agreed" }
    </strong>
    <p>
      "{boxes} boxes ashore in {boxes + play.clues.log.sum()} lifts, {summary(play.work.record)}."
    </p>
    if play.job.plus(1) is some(next) {
      <JobLink job={next} class="button primary">
        "On to job {next.number}"<Icon name={icons.arrow_right}/>
      </JobLink>
    }
  </div>
}

fn summary(record: Record) -> Text {
  jams = if record.jams == 0 { "no jams" } else { record.jams.with_noun("jam", "jams") }
  hints = if record.hints == 0 { "no hints" } else { record.hints.with_noun("hint", "hints") }
  if record.dry_runs == 0 { return "with {jams} and {hints}" }
  "with {jams}, {hints} and {record.dry_runs.with_noun("dry run", "dry runs")}"
}

// Flags hang across the empty hold, on a line that sags in the middle.
pub view Bunting(harbor: Harbor) {
  span = harbor.hold_width + 54.0
  flags = (span / 30.0).to_int_clamped(1, 20)

  <g class="bunting" transform="translate(-27 -132)" aria-hidden="true">
    <path class="line" d="M0 0q{span / 2.0} 100 {span} 0"/>
    for flag in 0..flags {
      along = (F64(flag) + 0.5) / F64(flags)
      <g transform="translate({span * along} {200.0 * along * (1.0 - along)}) rotate({24.0 - 48.0 * along})">
        <path class="flag paint-{flag}" style.animation-delay="{flag * 50}ms" d="M-12 0h24L0 30z"/>
      </g>
    }
  </g>
}
