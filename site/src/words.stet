// How boxes, notes and lists are written for the player.
import ./rules/bay { BoxId }
import ./rules/hint { Hint }
import ./rules/sheet { Sheet }

// I and O are left out, since they look like numbers.
const alphabet = "ABCDEFGHJKLMNPQRSTUVWXYZ"

pub fn letter(box: BoxId) -> Str { alphabet[box..box + 1] }

// What's on top of a box.
pub fn load(blockers: Int) -> Text {
  if blockers == 0 { "nothing" } else { blockers.with_noun("box", "boxes") }
}

// What a screen reader says for a box.
pub fn describe_box(sheet: Sheet, box: BoxId) -> Text {
  name = "Box {letter(box)}"
  if sheet.turn_of(box) is some(turn) {
    return "{name}, {if sheet.is_labelled(box) { "labelled" } else { "numbered" }} {turn + 1}"
  }

  if sheet.chalked_turn_of(box) is some(turn) { return "{name}, chalked {turn + 1}" }
  notes = sheet.notes[box]
  if notes.is_empty() { name } else { "{name}, maybe {notes.map(turn => "{turn + 1}").join(", ")}" }
}

// Why a box can't take this turn's number. If no label is in the way, it's chalk that was refused.
pub fn refusal(sheet: Sheet, box: BoxId, turn: Int) -> Text {
  if sheet.labels[turn] is some(holder) {
    return "{turn + 1} is {letter(holder)}'s label, and a label can't be changed."
  }

  // The pick moves to the box that has the number, if one does.
  new_pick = sheet.holder_of(turn).map(holder => " Number {turn + 1} is on {letter(holder)}.")
  if sheet.is_labelled(box) {
    "Box {letter(box)} still has its label.{new_pick else " Pick one that has lost it."}"
  } else if sheet.numbering[turn] is some(holder) {
    "{letter(holder)} has {turn + 1} in ink, so that number can't be chalked."
  } else {
    inked = sheet.turn_of(box) else panic("only a label or ink refuses a number")
    "{letter(box)} has {inked + 1} in ink, so that box can't be chalked.{new_pick else ""}"
  }
}

pub fn explain(hint: Hint) -> Text {
  match hint {
    :rub_out(box, turn) => "{letter(box)} isn't number {turn + 1}, so that's rubbed out."
    :write(box, turn, rivals) => {
      answer = "{letter(box)} is number {turn + 1}"
      last_jam = rivals.map(rival => rival.jam_turn).max()
        else return "{answer}, as no other box fits that turn."
      names = rivals.map(rival => "{letter(rival.box)}").join(" or ")
      "{answer}, as {names} would jam the crane by turn {last_jam + 1}."
    }
  }
}

// Lays a box's notes out in up to three lines, so that all of them fit on it.
pub fn note_lines(turns: [Int]) -> List<Text> {
  runs = note_runs(turns)
  if runs.is_empty() { return [] }
  lines = if runs.join(",").char_count() <= 4 { 1 } else if runs.size <= 6 { 2 } else { 3 }
  runs.chunks(runs.size.ceil_div(lines)).map(line => line.join(","))
}

// Three or more numbers in a row are written as a range.
fn note_runs(turns: [Int]) -> List<Text> {
  var runs = List<Text>(), first = 0
  while first < turns.size {
    var last = first
    while turns.get(last + 1) == turns[last] + 1 { last += 1 }
    if last - first >= 2 {
      runs.push("{turns[first] + 1}–{turns[last] + 1}")
      first = last + 1
    } else {
      runs.push("{turns[first] + 1}")
      first += 1
    }
  }

  runs
}
