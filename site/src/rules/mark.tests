import ./examples { small_puzzle }
import ./run { Run }

// The small job, with box 4 inked as 1, so that the next number is 2, which is box 0's. Box 2 has
// a later number in ink, box 3 has a note of the next, and box 5 has its label.
fn begun() -> Sheet {
  var sheet = Sheet(small_puzzle().clues.labels)
  sheet.write_in_ink(4, 0)
  sheet.write_in_ink(2, 4)
  sheet.toggle_note(3, 1)
  sheet
}

fn replay_of(sheet: Sheet) -> Replay { Run.of(small_puzzle(), sheet).replay }

fn next_number(sheet: Sheet, tool: Tool, picked: BoxId?) -> NextNumber {
  NextNumber.of(sheet, replay_of(sheet), tool, picked)
}

test "a box can have the next number unless it's labelled or ashore, with any tool" {
  tool = each(Tool.all)
  expect next_number(begun(), tool, 0) == :ready(Mark { tool, box: 0, turn: 1 })
  expect next_number(begun(), tool, 5) == :meets_label(Mark { tool, box: 5, turn: 1 })
  expect next_number(begun(), tool, 4) == :nothing_to_give
  expect next_number(begun(), tool, none) == :nothing_to_give
}

test "a box's ink stops only chalk from giving it the next number, and its note only the pencil" {
  tool = each(Tool.all)
  expect (next_number(begun(), tool, 2) is :meets_ink(_)) == (tool == :chalk)
  expect (next_number(begun(), tool, 3) is :already_pencilled(_)) == (tool == :pencil)
}

test "a press in the tally turns its mark on or off, and carrying it out twice does no more" {
  mark = Mark { tool: each(Tool.all), box: 3, turn: 3 }
  var sheet = begun()
  for should_show in [true, false] {
    press = Press.in_tally(mark, sheet)
    sheet = press.carried_out(sheet, replay_of(sheet)) else panic("the box and the turn are open")
    expect mark.shows_on(sheet) == should_show
    expect press.carried_out(sheet, replay_of(sheet)) == sheet
  }
}

test "a box that's ashore can be marked from the tally, but isn't given the next number" {
  (sheet, mark) = (begun(), Mark { tool: :ink, box: 4, turn: 1 })
  expect Press { mark, aim: :put_on }.carried_out(sheet, replay_of(sheet))?.turn_of(4) == 1
  expect Press { mark, aim: :give_next }.carried_out(sheet, replay_of(sheet)) == sheet
}
