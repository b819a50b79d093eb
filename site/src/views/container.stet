// Every drawing uses these views, so a box has the same paint, letter and marks in all of them.
import ../game { game }
import ../rules/bay { Bay, BoxId }
import ../words { describe_box, letter, note_lines }

pub const box_width = 100.0
pub const box_height = 64.0

// The distance from one stack to the next.
pub const pitch = 108.0

// A drawing of a bay has its origin at the foot of the first stack, so its tiers are at negative y.
pub fn stack_x(stack: Int) -> F64 { F64(stack) * pitch }

pub fn tier_y(tier: Int) -> F64 { -F64(tier + 1) * box_height }

pub fn bay_width(stacks: Int) -> F64 { stack_x(stacks - 1) + box_width }

// The Tab key stops at the boxes of just one drawing, since it would take an age to cross them all.
pub view Stacks(play: game, bay: Bay, takes_focus: Bool = false) {
  for stack, boxes in bay.stacks key stack {
    <g>
      <path class="footing" d="M{stack_x(stack) + 4.0} 3h{box_width - 8.0}"/>
      for tier, box in boxes key box {
        <Container
          play={play}
          box={box}
          x={stack_x(stack)}
          y={tier_y(tier)}
          takes_focus={takes_focus}
        />
      }
    </g>
  }
}

// keyboard.stet acts on Enter and Space, since it first has to end any number that's being typed.
// pointer.stet acts on a double click, since that has to know where both clicks were.
pub view Container(play: game, box: BoxId, x: F64, y: F64, takes_focus: Bool = false) {
  <g
    id={if takes_focus { "box-{box}" }}
    class="box"
    data-box={box}
    transform="translate({x} {y})"
    role="button"
    tabindex={if takes_focus { 0 } else { -1 }}
    aria-label={describe_box(play.sheet, box)}
    aria-pressed={play.picked == box}
    on.click={play.pick(box)}
    on.keydown.space={event.prevent_default()}
  >
    <Paintwork box={box}/>
    if play.sheet.turn_of(box) is some(turn) {
      <g class={if play.sheet.is_labelled(box) { "label" } else { "answer" }}>
        <rect x="37" y="11" width="54" height="42" rx="4"/>
        <text x="64" y="32">"{turn + 1}"</text>
      </g>
    } else if play.sheet.chalked_turn_of(box) is some(turn) {
      <Slate turn={turn}/>
    } else {
      <Notes lines={note_lines(play.sheet.notes[box])}/>
    }
    for _ in 0..2 {
      <rect class="ring" x="3" y="3" width="94" height="58" rx="3"/>
    }
  </g>
}

pub view Paintwork(box: BoxId) {
  <g class="paint-{box}">
    <rect class="steel" x="1" y="1" width="98" height="62" rx="3"/>
    <path class="ribs" d="M37 8v48M48 8v48M59 8v48M70 8v48M81 8v48M92 8v48"/>
    <path class="door" d="M4 1h25v62H4a3 3 0 0 1-3-3V4a3 3 0 0 1 3-3"/>
    <text class="letter" x="15.5" y="32">{letter(box)}</text>
  </g>
}

pub view Slate(turn: Int) {
  <g class="chalk">
    <ellipse cx="64" cy="32" rx="31" ry="27"/>
    <text x="64" y="32">"{turn + 1}"</text>
  </g>
}

view Notes(lines: List<Text>) {
  widest = lines.map(line => line.char_count()).max() else return
  size = min(min(25.0, 50.0 / F64(lines.size)), 112.0 / F64(widest))

  <g class="notes" font-size={size}>
    <rect x="32" y="5" width="64" height="54" rx="2"/>
    for row, line in lines key row {
      <text x="64" y={32.0 + size * (F64(row) - F64(lines.size - 1) / 2.0)}>{line}</text>
    }
  </g>
}
