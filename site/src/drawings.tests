// No claim says what a view draws, so these play a job on each ship and read the drawings back.
import test_tabs { BrowserTab, css, wait }

import ./playing { box_in, open_still_tab, write }
import ./rules/deal { deal }
import ./rules/ship { Ship }

with test_tabs

const letters = "ABCDEFGHJKLMNPQRSTUV"

fn letter(box: Int) -> Text { letters[box..box + 1] }

fn transform(stack: Int, tier: Int) -> Text { "translate({108 * stack} {-64 * (tier + 1)})" }

fn open_first_job(ship: Ship) -> BrowserTab { open_still_tab("/?ship={ship.name}&job=1") }

data Move { box: Int, stack: Int, tier: Int }

// A plain crane, which shares no code with the page's. It returns where the blockers went.
fn unload(edit stacks: List<List<Int>>, box: Int) -> List<Move> {
  from = stacks.find_where(stack => stack.has(box)) else panic("the box is aboard")
  var moves = List<Move>()
  while stacks[from].pop() is some(top) and top != box {
    others = List.filled_by(stacks.size, i => i).filter(i => i != from)
    to = others.min_by(i => (stacks[i].size, i)) else panic("there's another stack")
    moves.push(Move { box: top, stack: to, tier: stacks[to].size })
    stacks[to].push(top)
  }

  moves
}

fn expect_stacks(tab: BrowserTab, drawing: Str, stacks: List<List<Int>>) {
  expect tab.count(css("{drawing} .box")) == stacks.sum(stack => stack.size)
  for stack, boxes in stacks {
    for tier, box in boxes {
      expect tab.attribute(box_in(drawing, letter(box)), "transform") == transform(stack, tier)
    }
  }
}

test "on every ship, each frame has the plain crane's bay, outlines and strokes, and none is cut off" {
  set_time_limit(120s)
  ship = each(Ship.barge, Ship.coaster, Ship.freighter, Ship.leviathan)
  puzzle = deal(ship, 1)
  tab = open_first_job(ship)
  for turn, box in puzzle.solution.order {
    if puzzle.clues.labels[turn] is none { write(tab, letter(box), turn + 1) }
  }

  var stacks = copy puzzle.clues.start.stacks
  expect_stacks(tab, "#plan", stacks)
  for turn, box in puzzle.solution.order {
    frame = "#frame-{turn + 1}"
    expect_stacks(tab, frame, stacks)
    moves = unload(edit stacks, box)
    expect tab.count(css("{frame} .strokes path")) == moves.size
    expect tab.count(css("#number-{turn + 1} .strokes path")) == moves.size
    expect tab.texts(css("{frame} .ghost-box")) == moves.map(move => letter(move.box))
    for move in moves {
      outline = css("{frame} .ghost-box", text: letter(move.box))
      expect tab.attribute(outline, "transform") == transform(move.stack, move.tier)
    }

    top = tab.bounding_box(css("{frame} .bay")).y
    expect tab.bounding_boxes(css("{frame} .steel, {frame} .ghost-box")).all(part => part.y >= top)
  }
}

test "on every ship, each box has its own marks in every drawing, after each turn is numbered" {
  set_time_limit(120s)
  ship = each(Ship.barge, Ship.coaster, Ship.freighter, Ship.leviathan)
  puzzle = deal(ship, 1)
  (order, labels) = (puzzle.solution.order, puzzle.clues.labels)
  open_turns = List.filled_by(order.size, turn => turn).filter(turn => labels[turn] is none)
  tab = open_first_job(ship)

  // A box's text is its letter and then its marks. No two boxes are given the same note.
  var expected = List.filled_by(order.size, turn => "{letter(order[turn])}{turn + 1}")
  tab.click("Pencil")
  for at, turn in open_turns {
    note = open_turns[(at + 1) % open_turns.size] + 1
    write(tab, letter(order[turn]), note)
    expected[turn] = "{letter(order[turn])}{note}"
  }

  tab.click("Ink")
  for turn in open_turns {
    write(tab, letter(order[turn]), turn + 1)
    expected[turn] = "{letter(order[turn])}{turn + 1}"

    // The first number rubs out the last box's note, so that's pencilled again.
    if turn == open_turns[0] {
      tab.click("Pencil")
      write(tab, letter(order[open_turns[open_turns.size - 1]]), turn + 1)
      tab.click("Ink")
    }

    wait(100ms)
    for drawings in ["#plan", "#strip", "#scene"] {
      expect tab.texts(css("{drawings} .box")).filter(text => not expected.has(text)) == []
    }

    expect tab.count(css("#truck .box")) == 1
  }
}
