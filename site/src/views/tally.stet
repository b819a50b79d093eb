// The driver's log. Its columns are also the keys for writing a number on the picked box.
import ../game { game }
import ../words { letter }

pub view Tally(play: game) {
  <section
    id="tally"
    class="paper"
    class.pencil={play.in_hand == :pencil}
    class.chalking={play.in_hand == :chalk}
    aria-label="The driver's tally"
  >
    <div class="headings" aria-hidden="true">
      <span>"Turn"</span>
      <span>"Moved"</span>
      <span>"Box"</span>
    </div>
    <div class="columns-of-turns">
      for turn in 0..play.clues.turns() { <Entry play={play} turn={turn}/> }
    </div>
  </section>
}

view Entry(play: game, turn: Int) {
  moved = play.clues.log[turn]
  holder = play.sheet.holder_of(turn)
  is_label = play.clues.labels[turn] is not none
  is_chalk = play.sheet.chalk[turn] is not none
  holder_name = if holder is some(box) { "box {letter(box)}" } else { "no box yet" }

  <button
    id="number-{turn + 1}"
    class="plain entry"
    class.labelled={is_label}
    class.next={turn == play.replay.turns()}
    class.jam={turn == play.replay.turns() and play.standing.is_jam()}
    class.noted={play.picked is some(box) and play.sheet.notes[box].has(turn)}
    aria-label="Number {turn + 1}: {moved} moved, {holder_name}{if is_chalk { " in chalk" } else { "" }}"
    on.click={play.press_number(turn)}
  >
    <span class="turn">"{turn + 1}"</span>
    <Strokes count={moved}/>
    if holder is some(box) {
      <span class="holder paint-{box}" class.chalk={is_chalk} class.picked={play.picked == box}>
        if is_chalk { {letter(box).lower_ascii()} } else { {letter(box)} }
      </span>
    } else {
      <span class="holder vacant"></span>
    }
  </button>
}

// One stroke for each box that was moved.
pub view Strokes(count: Int) {
  <svg class="strokes" viewBox="-22 0 44 22" aria-hidden="true">
    if count == 0 { <text y="16">"nil"</text> }
    for stroke in 0..count {
      // A slight lean that varies makes them look drawn by hand.
      <path d="M{8 * stroke - 4 * (count - 1) + 1} {3 + stroke % 2}l{-1 - (stroke + count) % 2} 16"/>
    }
  </svg>
}
