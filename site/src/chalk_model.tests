// Plays barge 1 at random, beside a plain model that's written from the rules for chalk and
// for notes.
import random
import test_tabs { BrowserTab, css }

import ./playing { box_in, open_still_tab, press_all, radio, tally }
import ./saved_work { dry_runs, is_saved, jams }

with test_tabs

const answer = "BHFJCGAED"
const labels = ".H.J....."
const blockers = [0, 1, 1, 0, 0, 3, 0, 1, 0]

fn is_chalk(mark: u8) -> Bool { mark is 'a'..='z' }

fn without_chalk(marks: [u8]) -> List<u8> {
  marks.map(mark => if is_chalk(mark) { '.' } else { mark })
}

fn without_box(marks: [u8], box: u8) -> List<u8> {
  marks.map(mark => if mark == box or mark == box + 32 { '.' } else { mark })
}

// How many boxes a plain crane gets ashore with these marks, and whether it then jams.
fn outcome(marks: [u8]) -> (Int, Bool) {
  var stacks: List<List<u8>> = ["GDA", "HEB", "JFC"].map(stack => concat([stack]))
  for turn, mark in marks.upper_ascii() {
    fitting = stacks.filter_map(stack => stack.get(stack.size - 1 - blockers[turn]))
    if mark == '.' { return (turn, fitting.all(box => labels.has(box))) }
    if not fitting.has(mark) { return (turn, true) }
    from = stacks.find_where(stack => stack.has(mark)) else panic("the box is aboard")
    while stacks[from].pop() is some(top) and top != mark {
      others = [0, 1, 2].filter(at => at != from)
      to = others.min_by(at => stacks[at].size) else panic("there's another stack")
      stacks[to].push(top)
    }
  }

  (marks.size, false)
}

// `marks` is the tally, with a small letter for chalk. A note is a box's letter and a turn.
type Model {
  marks: List<u8> = concat([labels]),
  notes: List<(u8, Int)>,
  earlier: List<(List<u8>, List<(u8, Int)>)> = [],
  jams: Int = 0,
  dry_runs: Int = 0,
  is_solved: Bool = false,
}

fn Model.change(edit self, next: List<u8>, is_pencil: Bool = false) {
  if next == @marks and not is_pencil { return }
  if not @is_solved {
    if outcome(without_chalk(next)).1 and not outcome(without_chalk(@marks)).1 { @jams += 1 }
    if next.any(is_chalk) and not @marks.any(is_chalk) { @dry_runs += 1 }
    @is_solved = next == answer.bytes
  }

  @earlier.push((replace(edit @marks, next), @notes))
}

fn Model.rub_out_notes(edit self, holder: u8, turn: Int) {
  @notes.retain(((box, noted)) => box == holder or noted != turn)
}

fn Model.write(edit self, box: u8, turn: Int, in_chalk: Bool) {
  if labels.has(box) or labels[turn] != '.' { return }
  if in_chalk and (@marks.has(box) or @marks[turn] is 'A'..='Z') { return }
  mark = if in_chalk { box + 32 } else { box }
  var next = without_box(@marks, box)
  if @marks[turn] != mark { next[turn] = mark }
  @change(next)
  if @marks[turn] == box { @rub_out_notes(box, turn) }
}

fn Model.pencil(edit self, box: u8, turn: Int) {
  if labels.has(box) or labels[turn] != '.' { return }
  was_showing = @notes.has((box, turn)) and not @marks.upper_ascii().has(box)
  @change(without_box(@marks, box), is_pencil: true)
  @notes.retain(note => note != (box, turn))
  if not was_showing { @notes.push((box, turn)) }
}

// This takes no mark off but by putting the next number on, and marks no box that's ashore.
fn Model.give_next_number(edit self, box: u8, tool: Str) {
  (turn, _) = outcome(@marks)
  if turn == 9 or @marks[..turn].upper_ascii().has(box) { return }
  if tool == "Pencil" {
    if @marks.upper_ascii().has(box) or not @notes.has((box, turn)) { @pencil(box, turn) }
  } else if @marks[turn] != if tool == "Chalk" { box + 32 } else { box } {
    @write(box, turn, tool == "Chalk")
  }
}

fn Model.ink_in(edit self) {
  chalked = @marks
  @change(chalked.upper_ascii())
  for turn, mark in chalked {
    if is_chalk(mark) { @rub_out_notes(mark - 32, turn) }
  }
}

// What the browser keeps for these notes, which includes those that are covered.
fn Model.saved_notes(self) -> Text {
  lists = "ABCDEFGHJ".bytes.map(box => {
    turns = List.filled_by(9, turn => turn).filter(turn => @notes.has((box, turn)))
    "[{turns.map(turn => "{turn}").join(",")}]"
  })

  "\"notes\":[{lists.join(",")}]"
}

fn expect_as_modelled(tab: BrowserTab, model: Model) {
  expect tally(tab).bytes == model.marks
  ((turns, is_jam), (ink_turns, is_ink_jam)) =
    (outcome(model.marks), outcome(without_chalk(model.marks)))
  expect tab.count(css("#strip .bay")) == min(turns + 1, 9)
  expect tab.count(css("#strip .chalk-mark")) == min(turns, 8) - min(ink_turns, 8)
  report = radio(tab)
  expect report.starts_with("Jammed on turn {turns + 1}.") == is_ink_jam
  expect report.starts_with("The dry run jams on turn {turns + 1}.") == (is_jam and not is_ink_jam)
  expect (jams(tab, "barge-1"), dry_runs(tab, "barge-1")) == (model.jams, model.dry_runs)
  expect (tab.count(css(".tick")) == 1) == model.is_solved
  expect is_saved(tab, model.saved_notes())
}

test "in any order, ink, chalk, pencil, wiping, inking in and Undo do what a plain model does" {
  set_time_limit(120s)
  (seed, uses_pencil) = each((1, false), (2, false), (3, false), (4, true), (5, true))
  var rng = random.new(seed), model = Model { notes: [('A', 4), ('A', 6)] }
  tab = open_still_tab("/")
  press_all(tab, ". a 5 7 .")
  for _ in 0..70 {
    match rng.below(12) {
      0 => {
        tab.press("-")
        model.change(without_chalk(model.marks))
      }
      1 => {
        tab.press("=")
        if not outcome(model.marks).1 { model.ink_in() }
      }
      2 | 3 => if model.earlier.pop() is some((marks, notes)) {
        tab.press("ctrl+z")
        model.marks = marks
        model.notes = notes
      }
      choice => {
        // Most numbers are the next one, and are right, so that the crane gets somewhere.
        turn = if rng.below(3) == 0 { rng.below(9) } else { min(outcome(model.marks).0, 8) }
        box = answer[if rng.below(3) == 0 { rng.below(9) } else { turn }]
        if uses_pencil {
          // This is the note that the number may rub out.
          noted = answer[rng.below(9)]
          press_all(tab, ". {Char(noted + 32)} {turn + 1} .")
          model.pencil(noted, turn)
        }

        keys = "{Char(box + 32)} {turn + 1}"
        press_all(tab, if choice < 6 { keys } else { ", {keys} ," })
        model.write(box, turn, choice >= 6)
      }
    }

    expect_as_modelled(tab, model)
  }
}

test "with any tool, Enter, a double click and the radio's button do what the plain model does" {
  set_time_limit(120s)
  var rng = random.new(each(1, 2, 3)), model = Model { notes: [('A', 0)] }
  tab = open_still_tab("/")
  press_all(tab, ". a 1")
  for _ in 0..40 {
    tool = ["Ink", "Chalk", "Pencil", "Pencil"][rng.below(4)]
    tab.click(tool)

    // Half of the boxes are the right one, so that the crane gets somewhere.
    box = answer[if rng.below(2) == 0 { rng.below(9) } else { min(outcome(model.marks).0, 8) }]
    tab.press("{Char(box + 32)}")
    match rng.below(3) {
      0 => tab.press("enter")
      1 => tab.double_click(box_in("#plan", "{Char(box)}"))
      else => if tab.count(css("#next-number:enabled")) == 1 { tab.click(css("#next-number")) }
    }

    model.give_next_number(box, tool)
    expect_as_modelled(tab, model)

    // Most jams are taken back, or the game would stay at its first.
    if outcome(model.marks).1 and rng.below(3) > 0 and model.earlier.pop() is some((marks, notes)) {
      tab.press("ctrl+z")
      model.marks = marks
      model.notes = notes
    }
  }
}
