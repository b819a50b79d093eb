// The strip of bays, with a frame for each turn. It fills in as far as the crane can get.
import icons { Icon }
import page

import ../crane { crane }
import ../game { game }
import ../rules/bay { Bay }
import ../rules/lifts { Lift, lifts_for }
import ../words { letter }
import ./container { Stacks, bay_width, box_height, box_width, stack_x, tier_y }
import ./tally { Strokes }

pub view Strip(play: game, animation: crane) {
  task keep_latest_in_view {
    restart on play.replay.turns()

    await next_draw()
    scroll_to_frame(min(play.replay.turns(), play.clues.turns() - 1))
  }

  <ol id="strip" aria-label="The bay before each turn">
    for turn in 0..play.clues.turns() {
      if play.replay.bays.get(turn) is some(bay) {
        <Frame play={play} turn={turn} bay={bay} on.watch={animation.show(turn, turn + 1)}/>
      } else {
        <li class="frame unknown">
          <header>"Turn {turn + 1}"</header>
          <Strokes count={play.clues.log[turn]}/>
          <p>
            if play.sheet.holder_of(turn) is some(box) { "{letter(box)} to go" }
            if play.sheet.chalk[turn] is not none { ", in chalk" }
          </p>
        </li>
      }
    }
  </ol>
}

// This scrolls only the strip, and never the page. The frame ends up right of center, since the
// turns before it matter more than the empty ones after it.
fn scroll_to_frame(turn: Int) {
  strip = page.rect("#strip") else return
  first = page.rect("#frame-1") else return
  frame = page.rect("#frame-{turn + 1}") else return
  left = frame.x - first.x - 0.75 * (strip.width - frame.width)
  Window.scroll("strip", left.to_int_clamped(0, 100_000), 0)
}

view Frame(play: game, turn: Int, bay: Bay, on.watch) {
  is_next = turn == play.replay.turns()
  is_dry = play.run.needs_chalk_for(turn)
  lifts = if play.replay.order.get(turn) is some(box) { lifts_for(bay, box) } else { [] }
  width = bay_width(bay.stacks.size) + 16.0
  height = F64(play.ship.headroom()) * box_height + 12.0

  <li
    id="frame-{turn + 1}"
    class="frame paper"
    class.dry={is_dry}
    class.next={is_next}
    class.jam={is_next and play.standing.is_jam()}
  >
    <header>
      <button
        class="plain"
        aria-label="Watch turn {turn + 1}"
        disabled={is_next}
        on.click={on.watch()}
      >
        "Turn {turn + 1}"
        if not is_next { <Icon name={icons.circle_play}/> }
      </button>
      if is_dry {
        <span class="chalk-mark"><span class="sr-only">"Depends on "</span>"chalk"</span>
      }
      <Strokes count={play.clues.log[turn]}/>
    </header>
    <svg
      class="bay"
      viewBox="-8 {8.0 - height} {width} {height}"
      style.aspect-ratio="{width} / {height}"
    >
      <Stacks play={play} bay={bay}/>
      for lift in lifts key lift.box { <Outcome lift={lift}/> }
    </svg>
    <p>
      if not is_next {
        {caption(lifts)}
      } else {
        match play.standing {
          :mismatch(box) => "{letter(box)} doesn't tally"
          :dead_end => "No box fits"
          else => "Which box goes?"
        }
      }
    </p>
  </li>
}

// A blocker has an outline where it will land, and the box that leaves has an arrow.
pub view Outcome(lift: Lift) {
  if lift.to is some(to) {
    <g
      class="ghost-box paint-{lift.box}"
      transform="translate({stack_x(to.stack)} {tier_y(to.tier)})"
      aria-hidden="true"
    >
      <rect x="4" y="4" width="92" height="56" rx="3"/>
      <text x="50" y="32">{letter(lift.box)}</text>
    </g>
  } else {
    <g
      class="leaving"
      transform="translate({stack_x(lift.from.stack) + box_width - 8.0} {tier_y(lift.from.tier) + 6.0})"
    >
      <circle r="16"/>
      <path d="M0 9V-8M-7 -2L0 -9L7 -2"/>
    </g>
  }
}

fn caption(lifts: [Lift]) -> Text {
  moved = lifts.filter(lift => lift.to is not none).map(lift => "{letter(lift.box)}")
  leaver = lifts.last() else return ""
  leaves = "{letter(leaver.box)} leaves"
  if moved.is_empty() { leaves } else { "{moved.join(", ")} off, {leaves}" }
}
