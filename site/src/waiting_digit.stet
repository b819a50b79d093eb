// A typed digit that may turn out to begin a longer number. Writing it at once would take that
// number away from the box that has it, so it waits for the next key or click.
import browser
import widgets/tooltips

import ./commands { Shortcut, unshifted_shortcut }
import ./game { game }
import ./notices { noticeboard }
import ./views/icon_button { IconButton }

pub helper waiting_digit(play: game, notices: noticeboard) {
  var first_digit: Int? = none

  pub live is_waiting = @first_digit is not none

  pub live prompt =
    @first_digit.map(digit => "{digit} is waiting for a second digit. Enter writes it.")

  pub fn type_digit(digit: Int) {
    number = 10 * (@first_digit.take() else 0) + digit
    if number == 0 { return }
    if number > play.clues.turns() {
      notices.say("There's no number {number} on this ship.")
    } else if 10 * number <= play.clues.turns() {
      notices.hush()
      @first_digit = number
    } else {
      play.press_number(number - 1)
    }
  }

  fn write() {
    number = @first_digit.take() else return
    play.press_number(number - 1)
  }

  pub fn drop() { @first_digit = none }

  // Drops or writes any waiting digit, for a key that isn't a digit. Returns true if that's all
  // that the key should do.
  pub fn uses_up(key: KeyEvent, shortcut: Shortcut?) -> Bool {
    // Some keyboards need Shift for their digits, so it may still be down for the next key.
    if not @is_waiting or key.key == "Shift" or may_begin_undo(key) { return false }
    if shortcut == :undo or unshifted_shortcut(key) is some(:rub_out | :unpick) {
      drop()
      return true
    }

    write()

    // Otherwise Enter would also press any button that has the focus.
    if key.key == "Enter" { key.prevent_default() }
    key.key == "Enter"
  }

  // If a digit is still waiting when Ctrl or ⌘ comes up, that was pressed by itself.
  pub fn release(key: KeyEvent) {
    if may_begin_undo(key) { write() }
  }

  // Writing a digit can move the page, so that waits until the browser has chosen what was clicked.
  // A mouse's other buttons make no click.
  task write_on_a_click {
    document.on_pointerdown(press => if press.button != 0 and is_written_by(press) { write() })
    document.on_click(click => if is_written_by(click) { write_and_wake(click) }, capture: true)
  }

  fn is_written_by(press: MouseEvent) -> Bool {
    @is_waiting and press.target_element?.closest(".drops-digit") is none
  }

  action write_and_wake(click: MouseEvent) {
    overlap if running

    disabled = button_to_wake_at(click.client_x, click.client_y)
    write()

    // The digit may have given that button something to do.
    button = disabled else return
    await next_draw()
    await button.click()
  }
}

fn may_begin_undo(key: KeyEvent) -> Bool { key.key is "Control" | "Meta" }

fn button_to_wake_at(x: F64, y: F64) -> HTMLElement? {
  for button in document.query_selector_all("button:disabled:not(.never-woken)") {
    place = button.get_bounding_client_rect()
    if place.left <= x < place.right and place.top <= y < place.bottom { return button }
  }

  none
}

// The part of the page in which a digit can wait.
pub view TypingArea(digit: waiting_digit, children: view(), ...div) {
  <div class.typing={digit.is_waiting} on.keyup={digit.release(event)} ...>
    children()

    // A tooltip would take the Escape that's meant to drop a waiting digit.
    if not digit.is_waiting { <tooltips.Tooltips/> }
  </div>
}

// While a digit is waiting, this only drops it. The page mustn't hear Space go down, or it would
// write the digit first.
pub view TakeBackButton(digit: waiting_digit, label: Str, can_act: Bool, children: view(), on.act) {
  <IconButton
    class="drops-digit"
    label={label}
    disabled={not can_act and not digit.is_waiting}
    on.keydown={if event.key == " " { event.stop_propagation() }}
    on.click={if digit.is_waiting { digit.drop() } else { on.act() }}
  >
    children()
  </IconButton>
}

// A button whose words say what it would do. Its click only acts if it could both before and after
// a waiting digit was written, since it hadn't offered anything else.
pub view OfferButton(can_act: fn() -> Bool, children: view(), on.act, ...button) {
  <button class="never-woken" disabled={not can_act()} on.click={if can_act() { on.act() }} ...>
    children()
  </button>
}
