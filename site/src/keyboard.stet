// Playing by keyboard: a letter picks its box, and digits write a number on it.
import browser
import widgets/shortcuts { Command }

import ./crane { crane }
import ./game { game }
import ./notices { noticeboard }
import ./words { letter }

pub type Shortcut =
  | pencil
  | chalk
  | wipe
  | ink_in
  | rub_out
  | unpick
  | undo
  | redo
  | back
  | forward
  | hint

pub const commands: List<Command<Shortcut>> = [
  Command { id: :pencil, label: "Switch between ink and pencil", keys: "." },
  Command { id: :chalk, label: "Switch between ink and chalk", keys: "," },
  Command { id: :wipe, label: "Wipe chalk", keys: "-" },
  Command { id: :ink_in, label: "Ink it in", keys: "=" },
  Command { id: :rub_out, label: "Rub out", keys: "backspace" },
  Command { id: :unpick, label: "Let go of the box", keys: "escape" },
  Command { id: :undo, label: "Undo", keys: "mod+z" },
  Command { id: :redo, label: "Redo", keys: "mod+shift+z" },
  Command { id: :back, label: "Replay back a turn", keys: "[" },
  Command { id: :forward, label: "Replay forward a turn", keys: "]" },
  Command { id: :hint, label: "Hint", keys: "!" },
]

// A held key only goes on if each step can be taken back by its opposite.
fn repeats(shortcut: Shortcut) -> Bool { shortcut is :undo | :redo | :back | :forward }

pub helper keyboard(play: game, animation: crane, notices: noticeboard) {
  var listener = shortcuts.Listener()

  // A digit that may turn out to begin a longer number. Writing it at once would take that number
  // away from the box that has it.
  var first_digit: Int? = none

  pub live prompt =
    @first_digit.map(digit => "{digit} is waiting for a second digit. Enter writes it.")

  pub fn press(key: KeyEvent) {
    if key.repeat {
      if @listener.press(key, commands) is some(shortcut) and repeats(shortcut) { run(shortcut) }
      return
    }

    is_plain = not (key.ctrl or key.meta or key.alt)
    if is_plain and key.key.parse_digits(10) is some(digit) {
      type_digit(digit)
      return
    }

    // Some keyboards need Shift for their digits, and Ctrl or ⌘ may be the start of Undo's key.
    if key.key is "Shift" | "Control" | "Meta" { return }
    shortcut = @listener.press(key, commands)
    if @first_digit is not none {
      if shortcut == :undo or is_plain and key.key is "Backspace" | "Escape" {
        @first_digit = none
        return
      }

      finish_number()
      if key.key == "Enter" {
        // Otherwise it would also press any button that has the focus.
        key.prevent_default()
        return
      }
    }

    if is_plain and box_named(key.key) is some(box) {
      play.pick(box)

      // Window.focus would scroll to the plan, which is far from the crane in a narrow window.
      document.get_element_by_id("box-{box}")?.focus(prevent_scroll: true)
    } else if key.key == " " and focused_box() is some(box) {
      play.pick(box)
    } else if key.key == "Enter" and focused_box() is some(box) {
      if play.picked == box { play.give_next_number() } else { play.pick(box) }
    } else if shortcut is some(chosen) {
      run(chosen)
    }
  }

  // If a digit is still waiting when Ctrl or ⌘ comes up, that was pressed by itself.
  pub fn release(key: KeyEvent) {
    if key.key is "Control" | "Meta" { finish_number() }
  }

  // Anything else that the player does ends the number that they were typing.
  pub fn finish_number() {
    number = @first_digit.take() else return
    play.press_number(number - 1)
  }

  // Returns false if no digit was waiting.
  pub fn drop_digit() -> Bool { @first_digit.take() is not none }

  fn type_digit(digit: Int) {
    number = 10 * (@first_digit.take() else 0) + digit
    if number == 0 { return }
    if number > play.clues.turns() {
      notices.say("There's no number {number} on this ship.")
    } else if 10 * number <= play.clues.turns() {
      notices.hush()
      @first_digit = number
    } else {
      play.press_number(number - 1)
    }
  }

  fn focused_box() -> Int? {
    (box, _) = try Window.find(".box:focus", "data-box").first()
    box.to_int()
  }

  fn box_named(key: Str) -> Int? {
    for box in 0..play.clues.turns() {
      if letter(box) == key.upper_ascii() { return box }
    }

    none
  }

  fn run(shortcut: Shortcut) {
    match shortcut {
      :pencil => play.switch(:pencil)
      :chalk => play.switch(:chalk)
      :wipe => play.wipe_chalk()
      :ink_in => play.ink_in()
      :rub_out => play.rub_out()
      :unpick => play.pick(none)
      :undo => play.work.undo()
      :redo => play.work.redo()
      :back => animation.step_back()
      :forward => animation.step_forward()
      :hint => play.take_hint()
    }
  }
}
