// How to play, with a turn that's drawn by the crane's own rules.
import widgets/dialog
import widgets/shortcuts

import ../keyboard { commands }
import ../rules/bay { Bay }
import ../rules/lifts { Lift, lifts_for }
import ../rules/ship { Ship }
import ./container { Paintwork, stack_x, tier_y }
import ./strip { Outcome }

const example = Bay { stacks: [[3, 1, 0], [2], [4]] }
const example_box = 3

const captions: List<Text> = [
  "The other stacks tie, so A goes to the left one.",
  "Now the right stack is the shorter, so B goes there.",
  "D leaves, and the driver logs two strokes.",
]

pub view Help(on.close) {
  <dialog.Dialog class="help" aria-labelledby="help-title" on.close={on.close()}>
    <h2 id="help-title" tabindex="-1" autofocus>"How to play"</h2>
    <p>
      "The crane unloaded this ship in numbered order, but most of the numbers have washed off. "
      "All you have is the starting stacks and the driver's tally of how many boxes were moved to "
      "reach each one. "
      <b>"Work out every box's number."</b>
    </p>
    <p>
      "Boxes in the way are lifted one at a time onto the "
      <b>"shortest other stack"</b>
      ", with "
      <b>"ties going left"</b>
      ". Say that D is next:"
    </p>
    <div class="example">
      for step, lift in lifts_for(example, example_box) key step {
        <figure><Example lift={lift}/><figcaption>{captions[step]}</figcaption></figure>
      }
    </div>
    <ul>
      <li>
        "Pick a box in any picture, and then its number in the tally. A double click gives it the next number."
      </li>
      <li>
        "The crane replays as far as your numbers go, and jams if they don't match the tally."
      </li>
      <li>
        "If several boxes fit a turn, look ahead, and all but one will jam. The most turns that you'll need to look ahead are "
        "{Ship.all.map(ship => "{ship.foresight} on the {ship.name}").join(", ")}."
      </li>
      <li>"Pencil notes stay with their box, and the crane ignores them."</li>
      <li>"Finish with no jams and no hints for a " <b>"clean tally"</b> "."</li>
    </ul>
    <details>
      <summary>"Keys"</summary>
      <p>
        "Type a letter to pick that box. Then type its number, or press Enter to give it the next one."
      </p>
      <p>
        "With any tool, a digit that could begin a longer number waits, for as long as you like. "
        "A second digit completes the number, and both are dropped if the ship has no such number. "
        "Escape, Undo or Rub out, by key or by button, drops a waiting digit, and does nothing else. "
        "Enter writes it, and so does any other click, or any other key but Shift."
      </p>
      <shortcuts.Sheet commands={commands}/>
    </details>
    <footer><button class="primary" on.click={on.close()}>"To the crane"</button></footer>
  </dialog.Dialog>
}

view Example(lift: Lift) {
  <svg viewBox="-6 -206 328 212" aria-hidden="true">
    for stack, boxes in lift.bay.stacks key stack {
      for tier, box in boxes key box { <ExampleBox box={box} stack={stack} tier={tier}/> }
    }
    <ExampleBox box={lift.box} stack={lift.from.stack} tier={lift.from.tier}/>
    <Outcome lift={lift}/>
  </svg>
}

view ExampleBox(box: Int, stack: Int, tier: Int) {
  <g transform="translate({stack_x(stack)} {tier_y(tier)})"><Paintwork box={box}/></g>
}
