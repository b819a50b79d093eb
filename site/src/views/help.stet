// How to play, with a turn that's drawn by the crane's own rules.
import widgets/dialog
import widgets/shortcuts

import ../commands { commands }
import ../rules/bay { Bay }
import ../rules/lifts { Lift, lifts_for }
import ../rules/ship { Ship }
import ./container { Paintwork, Slate, stack_x, tier_y }
import ./strip { Outcome }

const example = Bay { stacks: [[3, 1, 0], [2], [4]] }
const example_box = 3

const captions: List<Text> = [
  "The other stacks tie, so A goes to the left one.",
  "Now the right stack is the shorter, so B goes there.",
  "D leaves, and the driver logs two strokes.",
]

// D and E both have one box on top, but only E leaves a box that has two.
const fork = Bay { stacks: [[5, 3, 0], [4, 1], [2]] }

data Trial { key box: Int, before: Text, after: Text }

const trials: List<Trial> = [
  Trial {
    box: 3,
    before: "Chalk D as 1, and the crane tries it.",
    after: "No box has 2 on top, so it jams. Wipe the chalk.",
  },
  Trial {
    box: 4,
    before: "Chalk E as 1 instead.",
    after: "Now F has 2 on top, so E is right. Ink it in.",
  },
]

pub view Help(on.close) {
  <dialog.Dialog class="help" aria-labelledby="help-title" on.close={on.close()}>
    <h2 id="help-title" tabindex="-1" autofocus>"How to play"</h2>
    <p>
      "The crane unloaded this ship in numbered order, but most of the numbers have washed off. "
      "All you have is the starting stacks and the driver's tally of how many boxes were moved to "
      "reach each one. "
      <b>"Work out every box's number."</b>
    </p>
    <p>
      "Boxes in the way are lifted one at a time onto the "
      <b>"shortest other stack"</b>
      ", with "
      <b>"ties going left"</b>
      ". Say that D is next:"
    </p>
    <div class="example">
      for step, lift in lifts_for(example, example_box) key step {
        <figure><Example lift={lift}/><figcaption>{captions[step]}</figcaption></figure>
      }
    </div>
    <ul>
      <li>
        "Pick a box in any picture, and then its number in the tally. A double click gives it the next number."
      </li>
      <li>
        "The crane replays as far as your numbers go, and jams if they don't match the tally."
      </li>
      <li>
        "If several boxes fit a turn, look ahead, and all but one will jam. The most turns that you'll need to look ahead are "
        "{Ship.all.map(ship => "{ship.foresight} on the {ship.name}").join(", ")}."
      </li>
      <li>
        "Pencil notes stay with their box, and the crane ignores them. "
        "With the pencil in hand, a double click, Enter or the radio's button pencils the next number. "
        "They never take a note off, or mark a box that's ashore. "
        "Inking a number on a box, right or wrong, rubs it out of every other box's notes."
      </li>
      <li>"Finish with no jams and no hints for a " <b>"clean tally"</b> "."</li>
    </ul>
    <p>
      "Look ahead in "
      <b>"chalk"</b>
      ". The crane follows it as a dry run, whose jams aren't counted. Say that the tally calls for "
      "1 box on top on turn 1, and 2 on turn 2. Both D and E fit turn 1:"
    </p>
    <div class="trials">
      for trial in trials {
        after = fork.without(trial.box) else panic("the box is aboard")
        <figure>
          <TrialBay bay={fork} chalked={trial.box}/><figcaption>{trial.before}</figcaption>
        </figure>
        <figure>
          <TrialBay bay={after} chalked={trial.box}/><figcaption>{trial.after}</figcaption>
        </figure>
      }
    </div>
    <details>
      <summary>"Keys"</summary>
      <p>
        "Type a letter to pick that box. Then type its number, or press Enter to give it the next one."
      </p>
      <p>
        "With any tool, a digit that could begin a longer number waits, for as long as you like. "
        "A second digit completes the number, and both are dropped if the ship has no such number. "
        "Escape, Undo or Rub out, by key or by button, drops a waiting digit, and does nothing else. "
        "Enter writes it, and so does any other click, or any other key but Shift."
      </p>
      <shortcuts.Sheet commands={commands}/>
    </details>
    <footer><button class="primary" on.click={on.close()}>"To the crane"</button></footer>
  </dialog.Dialog>
}

view Example(lift: Lift) {
  <svg viewBox="-6 -206 328 212" aria-hidden="true">
    for stack, boxes in lift.bay.stacks key stack {
      for tier, box in boxes key box { <ExampleBox box={box} stack={stack} tier={tier}/> }
    }
    <ExampleBox box={lift.box} stack={lift.from.stack} tier={lift.from.tier}/>
    <Outcome lift={lift}/>
  </svg>
}

view TrialBay(bay: Bay, chalked: Int) {
  <svg viewBox="-6 -206 328 212" aria-hidden="true">
    for stack, boxes in bay.stacks key stack {
      for tier, box in boxes key box {
        <ExampleBox box={box} stack={stack} tier={tier} is_chalked={box == chalked}/>
      }
    }
  </svg>
}

view ExampleBox(box: Int, stack: Int, tier: Int, is_chalked: Bool = false) {
  <g transform="translate({stack_x(stack)} {tier_y(tier)})">
    <Paintwork box={box}/>
    if is_chalked { <Slate turn={0}/> }
  </g>
}
