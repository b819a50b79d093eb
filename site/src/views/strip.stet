// The strip of bays, with a frame for each turn. It fills in as far as the crane can get.
import ../game { game }
import ../rules/bay { Bay }
import ../rules/lifts { Lift, lifts_for }
import ../words { letter }
import ./container { Stacks, bay_width, box_height, box_width, stack_x, tier_y }
import ./tally { Strokes }

pub view Strip(play: game) {
  <ol id="strip" aria-label="The bay before each turn">
    for turn in 0..play.clues.turns() {
      if play.replay.bays.get(turn) is some(bay) {
        <Frame play={play} turn={turn} bay={bay}/>
      } else {
        <li class="frame unknown">
          <header>"Turn {turn + 1}"</header>
          <Strokes count={play.clues.log[turn]}/>
          <p>
            if play.sheet.numbering[turn] is some(box) { "{letter(box)} to go" }
          </p>
        </li>
      }
    }
  </ol>
}

view Frame(play: game, turn: Int, bay: Bay) {
  is_next = turn == play.replay.turns()
  lifts = if play.replay.order.get(turn) is some(box) { lifts_for(bay, box) } else { [] }
  width = bay_width(bay.stacks.size) + 16.0
  height = F64(play.ship.headroom()) * box_height + 12.0

  <li
    id="frame-{turn + 1}"
    class="frame paper"
    class.next={is_next}
    class.jam={is_next and play.standing.is_jam()}
  >
    <header>"Turn {turn + 1}" <Strokes count={play.clues.log[turn]}/></header>
    <svg
      class="bay"
      viewBox="-8 {8.0 - height} {width} {height}"
      style.aspect-ratio="{width} / {height}"
    >
      <path class="floor" d="M-4 4h{width - 8.0}"/>
      <Stacks play={play} bay={bay}/>
      for lift in lifts key lift.box { <Outcome lift={lift}/> }
    </svg>
    <p>
      if not is_next {
        {caption(lifts)}
      } else {
        match play.standing {
          :mismatch(box) => "{letter(box)} doesn't tally"
          :dead_end => "No box fits"
          else => "Which box goes?"
        }
      }
    </p>
  </li>
}

// A blocker has an outline where it will land, and the box that leaves has an arrow.
view Outcome(lift: Lift) {
  if lift.to is some(to) {
    <g
      class="ghost-box paint-{lift.box}"
      transform="translate({stack_x(to.stack)} {tier_y(to.tier)})"
      aria-hidden="true"
    >
      <rect x="4" y="4" width="92" height="56" rx="3"/>
      <text x="50" y="32">{letter(lift.box)}</text>
    </g>
  } else {
    <g
      class="leaving"
      transform="translate({stack_x(lift.from.stack) + box_width - 8.0} {tier_y(lift.from.tier) + 6.0})"
    >
      <circle r="16"/>
      <path d="M0 9V-8M-7 -2L0 -9L7 -2"/>
    </g>
  }
}

fn caption(lifts: [Lift]) -> Text {
  moved = lifts.filter(lift => lift.to is not none).map(lift => "{letter(lift.box)}")
  leaver = lifts.last() else return ""
  leaves = "{letter(leaver.box)} leaves"
  if moved.is_empty() { leaves } else { "{moved.join(", ")} off, {leaves}" }
}
