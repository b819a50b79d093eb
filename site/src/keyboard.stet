// Playing by keyboard: a letter picks its box, and digits write a number on it.
import browser
import widgets/shortcuts

import ./commands { Shortcut, commands }
import ./crane { crane }
import ./game { game }
import ./waiting_digit { waiting_digit }
import ./words { letter }

pub helper keyboard(play: game, animation: crane, digit: waiting_digit) {
  var listener = shortcuts.Listener()

  pub fn press(key: KeyEvent) {
    if key.repeat { return repeat(key) }
    if is_plain(key) and key.key.parse_digits(10) is some(typed) { return digit.type_digit(typed) }
    shortcut = @listener.press(key, commands)
    if digit.uses_up(key, shortcut) or acts_on_box(key) { return }
    if shortcut is some(chosen) { run(chosen) }
  }

  fn repeat(key: KeyEvent) {
    if @listener.press(key, commands) is some(shortcut) and shortcut.repeats() { run(shortcut) }
  }

  // Returns false if the key is neither a box's letter, nor Space or Enter on a box.
  fn acts_on_box(key: KeyEvent) -> Bool {
    if is_plain(key) and box_named(key.key) is some(box) {
      play.pick(box)

      // Window.focus would scroll to the plan, which is far from the crane in a narrow window.
      document.get_element_by_id("box-{box}")?.focus(prevent_scroll: true)
    } else if key.key is " " | "Enter" and focused_box() is some(box) {
      if key.key == "Enter" and play.picked == box {
        play.give_next_number()
      } else {
        play.pick(box)
      }
    } else {
      return false
    }

    true
  }

  fn focused_box() -> Int? {
    (box, _) = try Window.find(".box:focus", "data-box").first()
    box.to_int()
  }

  fn box_named(key: Str) -> Int? {
    for box in 0..play.clues.turns() {
      if letter(box) == key.upper_ascii() { return box }
    }

    none
  }

  fn run(shortcut: Shortcut) {
    match shortcut {
      :pencil => play.switch(:pencil)
      :chalk => play.switch(:chalk)
      :wipe => play.wipe_chalk()
      :ink_in => play.ink_in()
      :rub_out => play.rub_out()
      :unpick => play.pick(none)
      :undo => play.work.undo()
      :redo => play.work.redo()
      :back => animation.step_back()
      :forward => animation.step_forward()
      :hint => play.take_hint()
    }
  }
}

fn is_plain(key: KeyEvent) -> Bool { not (key.ctrl or key.meta or key.alt) }
