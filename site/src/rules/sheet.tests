fn sheet_with_a_label() -> Sheet { Sheet([none, 3, none, none]) }

test "a number moves to the box that it's written on, and a box keeps only its latest" {
  var sheet = sheet_with_a_label()
  sheet.write_in_ink(0, 0)
  sheet.write_in_ink(1, 0)
  expect sheet.numbering == [some(1), some(3), none, none]
  sheet.write_in_ink(1, 2)
  expect sheet.numbering == [none, some(3), some(1), none]
}

test "a label can't be changed, taken, pencilled over or rubbed out" {
  var sheet = sheet_with_a_label()
  sheet.write_in_ink(3, 0)
  sheet.write_in_ink(0, 1)
  sheet.toggle_note(3, 0)
  sheet.toggle_note(0, 1)
  sheet.rub_out(3)
  expect sheet.is_blank()
}

test "notes stay in order, and come back when the ink over them is rubbed out" {
  var sheet = sheet_with_a_label()
  for turn in [3, 0, 2, 0] { sheet.toggle_note(1, turn) }
  sheet.write_in_ink(1, 0)
  sheet.rub_out(1)
  expect sheet.notes[1] == [2, 3] and sheet.turn_of(1) is none
  sheet.rub_out(1)
  expect sheet.is_blank()
}

test "pencilling on a numbered box takes off the ink, and always leaves that note showing" {
  var sheet = sheet_with_a_label()
  sheet.toggle_note(1, 2)
  sheet.write_in_ink(1, 0)
  sheet.toggle_note(1, 2)
  expect sheet.notes[1] == [2] and sheet.turn_of(1) is none
}

test "saved marks that make no sense are left out" {
  sheet =
    Sheet.restore([none, 3, none, none], [9, 0, 1, 3, 2], [], [[2, 2, 1, -1, 7], [], [], [0], [0]])
  expect sheet.numbering == [none, some(3), some(1), none]
  expect sheet.notes == [[2], [], [], []]
}

test "chalk moves as ink does, and is refused on a label or ink" {
  var sheet = sheet_with_a_label()
  sheet.write_in_ink(2, 3)
  for (box, turn) in [(0, 0), (1, 0), (1, 2), (3, 0), (0, 1), (2, 0), (0, 3)] {
    sheet.write_in_chalk(box, turn)
  }

  expect sheet.chalk == [none, none, some(1), none]
  expect sheet.numbering == [none, some(3), none, some(2)]
}

test "ink replaces the chalk on its box and on its number, and other chalk stays" {
  var sheet = sheet_with_a_label()
  for (box, turn) in [(0, 0), (1, 2), (2, 3)] { sheet.write_in_chalk(box, turn) }
  sheet.write_in_ink(0, 2)
  expect sheet.chalk == [none, none, none, some(2)]
  sheet = sheet.inked_in()
  expect sheet.numbering == [none, some(3), some(0), some(2)] and not sheet.has_chalk()
}

test "chalk covers a box's notes, and they're all there however it comes off" {
  var sheet = sheet_with_a_label()
  for turn in [0, 2] { sheet.toggle_note(1, turn) }
  noted = sheet
  sheet.write_in_chalk(1, 3)
  match each("pencil", "rub out", "wipe") {
    "pencil" => sheet.toggle_note(1, 2)
    "rub out" => sheet.rub_out(1)
    else => sheet.wipe_chalk()
  }

  expect sheet == noted
}

test "saved chalk that clashes with a label or ink is dropped" {
  labels: Numbering = [none, 3, none, none, none, none]
  sheet = Sheet.restore(labels, [0], [1, 2, 3, 0, 4, 9, 5], [])
  expect sheet.numbering == [some(0), some(3), none, none, none, none]
  expect sheet.chalk == [none, none, none, none, some(4), none]
}

type Stroke = ink | note | rub_out | chalk | wipe | ink_in
type Index = Int where -1 <= it <= 4

test "any sheet comes back as it was saved" (strokes: List<(Stroke, Index, Index)>) {
  var sheet = sheet_with_a_label()
  for (stroke, box, turn) in strokes {
    match stroke {
      :ink => sheet.write_in_ink(box, turn)
      :note => sheet.toggle_note(box, turn)
      :rub_out => sheet.rub_out(box)
      :chalk => sheet.write_in_chalk(box, turn)
      :wipe => sheet.wipe_chalk()
      :ink_in => sheet = sheet.inked_in()
    }
  }

  expect Sheet.restore(sheet.labels, sheet.numbering, sheet.chalk_to_save(), sheet.notes) == sheet
}
