// Plays barge 1 at random in ink, chalk and pencil, beside a plain model. That's written from
// README.md's rules, and shares no code with the page.
import random
import test_tabs { BrowserTab, css }

import ./playing { box_in, open_still_tab, press_all, radio, tally }
import ./saved_work { dry_runs, is_saved, jams }

with test_tabs

const answer = "BHFJCGAED"
const labels = ".H.J....."
const blockers = [0, 1, 1, 0, 0, 3, 0, 1, 0]

table Tool | button: Str {
  ink      | "Ink"
  chalk    | "Chalk"
  pencil   | "Pencil"
}

// A box is its capital letter. The tally has that for a label or ink, and a small one for chalk.
fn chalked(box: u8) -> u8 { [box].lower_ascii()[0] }

fn is_chalk(mark: u8) -> Bool { mark is 'a'..='z' }

fn without_chalk(marks: [u8]) -> List<u8> {
  marks.map(mark => if is_chalk(mark) { '.' } else { mark })
}

fn without_box(marks: [u8], box: u8) -> List<u8> {
  marks.map(mark => if mark == box or mark == chalked(box) { '.' } else { mark })
}

// `turn` is the one that a crane can't take, and so is also how many boxes it has got ashore.
type Stop { turn: Int, is_jam: Bool }

// Where a plain crane stops with these marks.
fn stop_for(marks: [u8]) -> Stop {
  var stacks: List<List<u8>> = ["GDA", "HEB", "JFC"].map(stack => concat([stack]))
  for turn, mark in marks.upper_ascii() {
    fitting = stacks.filter_map(stack => stack.get(stack.size - 1 - blockers[turn]))
    if mark == '.' {
      return Stop { turn, is_jam: fitting.all(box => labels.has(box)) }
    }

    if not fitting.has(mark) { return Stop { turn, is_jam: true } }
    from = stacks.find_where(stack => stack.has(mark)) else panic("the box is aboard")
    while stacks[from].pop() is some(top) and top != mark {
      others = [0, 1, 2].filter(at => at != from)
      to = others.min_by(at => stacks[at].size) else panic("there's another stack")
      stacks[to].push(top)
    }
  }

  Stop { turn: marks.size, is_jam: false }
}

type Note { box: u8, turn: Int }

// All that's written, and that Undo brings back. `marks` is the tally.
type Paper { marks: List<u8> = concat([labels]), notes: List<Note> }

fn Paper.stop(self) -> Stop { stop_for(@marks) }

fn Paper.stop_of_ink(self) -> Stop { stop_for(without_chalk(@marks)) }

fn Paper.shows(self, tool: Tool, box: u8, turn: Int) -> Bool {
  match tool {
    :ink => @marks[turn] == box
    :chalk => @marks[turn] == chalked(box)
    :pencil => @notes.has(Note { box, turn }) and not @marks.upper_ascii().has(box)
  }
}

fn Paper.ink(edit self, box: u8, turn: Int) {
  @marks[turn] = box
  @notes.retain(note => note.box == box or note.turn != turn)
}

// What the browser keeps for the notes, which includes those that are covered.
fn Paper.saved_notes(self) -> Text {
  lists = "ABCDEFGHJ".bytes.map(box => {
    turns = List.filled_by(9, turn => turn).filter(turn => @notes.has(Note { box, turn }))
    "[{turns.map(turn => "{turn}").join(",")}]"
  })

  "\"notes\":[{lists.join(",")}]"
}

type Model {
  paper: Paper,
  earlier: List<Paper> = [],
  jams: Int = 0,
  dry_runs: Int = 0,
  is_solved: Bool = false,
}

fn Model.change(edit self, take next: Paper) {
  if next == @paper { return }
  if not @is_solved {
    if next.stop_of_ink().is_jam and not @paper.stop_of_ink().is_jam { @jams += 1 }
    if next.marks.any(is_chalk) and not @paper.marks.any(is_chalk) { @dry_runs += 1 }
    @is_solved = next.marks == answer.bytes
  }

  @earlier.push(replace(edit @paper, next))
}

fn Model.press_number(edit self, tool: Tool, box: u8, turn: Int) {
  if labels.has(box) or labels[turn] != '.' { return }
  if tool == :chalk and (@paper.marks.has(box) or @paper.marks[turn] is 'A'..='Z') { return }
  var next = Paper { ..@paper, marks: without_box(@paper.marks, box) }
  if tool == :pencil { next.notes.retain(note => note != Note { box, turn }) }
  if not @paper.shows(tool, box, turn) {
    match tool {
      :ink => next.ink(box, turn)
      :chalk => next.marks[turn] = chalked(box)
      :pencil => next.notes.push(Note { box, turn })
    }
  }

  @change(next)
}

// This takes no mark off but by putting the next number on, and marks no box that's ashore.
fn Model.give_next_number(edit self, tool: Tool, box: u8) {
  turn = @paper.stop().turn
  if turn == 9 or @paper.marks[..turn].upper_ascii().has(box) { return }
  if not @paper.shows(tool, box, turn) { @press_number(tool, box, turn) }
}

fn Model.wipe_chalk(edit self) {
  @change(Paper { ..@paper, marks: without_chalk(@paper.marks) })
}

fn Model.ink_in(edit self) {
  if @paper.stop().is_jam { return }
  var next = @paper
  for turn, box in @paper.marks.upper_ascii() {
    if is_chalk(@paper.marks[turn]) { next.ink(box, turn) }
  }

  @change(next)
}

// The page can go further back than the model, to before the notes that a test begins with.
fn undo_in_both(tab: BrowserTab, edit model: Model) {
  model.paper = model.earlier.pop() else return
  tab.press("ctrl+z")
}

fn key_for(box: u8) -> Text { "{Char(box)}".lower_ascii() }

fn expect_as_modelled(tab: BrowserTab, model: Model) {
  expect tally(tab).bytes == model.paper.marks
  (stop, ink) = (model.paper.stop(), model.paper.stop_of_ink())
  expect tab.count(css("#strip .bay")) == min(stop.turn + 1, 9)
  expect tab.count(css("#strip .chalk-mark")) == min(stop.turn, 8) - min(ink.turn, 8)
  report = radio(tab)
  expect report.starts_with("Jammed on turn {stop.turn + 1}.") == ink.is_jam
  expect report.starts_with("The dry run jams on turn {stop.turn + 1}.")
    == (stop.is_jam and not ink.is_jam)
  expect (jams(tab, "barge-1"), dry_runs(tab, "barge-1")) == (model.jams, model.dry_runs)
  expect (tab.count(css(".tick")) == 1) == model.is_solved
  expect is_saved(tab, model.paper.saved_notes())
}

test "in any order, ink, chalk, pencil, wiping, inking in and Undo do what a plain model does" {
  set_time_limit(120s)
  (seed, uses_pencil) = each((1, false), (2, false), (3, false), (4, true), (5, true))
  tab = open_still_tab("/")
  press_all(tab, ". a 5 7 .")
  paper = Paper { notes: [Note { box: 'A', turn: 4 }, Note { box: 'A', turn: 6 }] }
  var rng = random.new(seed), model = Model { paper }
  for _ in 0..70 {
    match rng.below(12) {
      0 => {
        tab.press("-")
        model.wipe_chalk()
      }
      1 => {
        tab.press("=")
        model.ink_in()
      }
      2 | 3 => undo_in_both(tab, edit model)
      choice => {
        // Most numbers are the next one, and are right, so that the crane gets somewhere.
        turn = if rng.below(3) == 0 { rng.below(9) } else { min(model.paper.stop().turn, 8) }
        box = answer[if rng.below(3) == 0 { rng.below(9) } else { turn }]
        if uses_pencil {
          // This is the note that the number may rub out.
          noted = answer[rng.below(9)]
          press_all(tab, ". {key_for(noted)} {turn + 1} .")
          model.press_number(:pencil, noted, turn)
        }

        tool: Tool = if choice < 6 { :ink } else { :chalk }
        keys = "{key_for(box)} {turn + 1}"
        press_all(tab, if tool == :ink { keys } else { ", {keys} ," })
        model.press_number(tool, box, turn)
      }
    }

    expect_as_modelled(tab, model)
  }
}

test "with any tool, Enter, a double click and the radio's button do what a plain model does" {
  set_time_limit(120s)
  tab = open_still_tab("/")
  press_all(tab, ". a 1")
  paper = Paper { notes: [Note { box: 'A', turn: 0 }] }
  var rng = random.new(each(1, 2, 3)), model = Model { paper }
  for _ in 0..40 {
    tool = [Tool.ink, :chalk, :pencil, :pencil][rng.below(4)]
    tab.click(tool.button)

    // Half of the boxes are the right one, so that the crane gets somewhere.
    box = answer[if rng.below(2) == 0 { rng.below(9) } else { min(model.paper.stop().turn, 8) }]
    tab.press(key_for(box))
    match rng.below(3) {
      0 => tab.press("enter")
      1 => tab.double_click(box_in("#plan", "{Char(box)}"))
      else => if tab.count(css("#next-number:enabled")) == 1 { tab.click(css("#next-number")) }
    }

    model.give_next_number(tool, box)
    expect_as_modelled(tab, model)

    // Most jams are taken back, or the game would stay at its first.
    if model.paper.stop().is_jam and rng.below(3) > 0 { undo_in_both(tab, edit model) }
  }
}
