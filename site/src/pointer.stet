// Playing by mouse or finger, on a page that may move between one half of a press and the other.
import browser

import ./game { game }
import ./keyboard { keyboard }
import ./rules/bay { BoxId }

pub helper pointer(play: game, keys: keyboard) {
  // The boxes that the last two presses were on.
  var pressed: (BoxId?, BoxId?) = (none, none)

  // The browser reports a double click wherever its second click lands, even if the first was on
  // something that has since closed or moved.
  task number_by_double_click {
    document.on_pointerdown(press => @pressed = (@pressed.1, box_under(press)))
    document.on_dblclick(_ => {
      if @pressed.0 is some(box) and @pressed.1 == box {
        play.pick(box)
        play.give_next_number()
      }
    })
  }

  // Writing a digit can move the page, so that waits until the browser has chosen what was clicked.
  // A mouse's other buttons make no click.
  task end_typed_numbers {
    document.on_pointerdown(press => {
      if press.button != 0 and writes_digit(press) { keys.finish_number() }
    })

    document.on_click(click => if writes_digit(click) { write_digit(click) }, capture: true)
  }

  fn writes_digit(press: MouseEvent) -> Bool {
    keys.prompt is not none and press.target_element?.closest(".drops-digit") is none
  }

  action write_digit(click: MouseEvent) {
    overlap if running

    disabled = disabled_button_at(click.client_x, click.client_y)
    keys.finish_number()

    // The digit may have given that button something to do.
    button = disabled else return
    await next_draw()
    await button.click()
  }
}

fn box_under(press: MouseEvent) -> BoxId? {
  press.target_element?.closest(".box")?.get_attribute("data-box")?.to_int()
}

// The radio's button is left out, since it would number a box that it hadn't yet named.
fn disabled_button_at(x: F64, y: F64) -> HTMLElement? {
  for button in document.query_selector_all("button:disabled:not(#next-number)") {
    place = button.get_bounding_client_rect()
    if place.left <= x < place.right and place.top <= y < place.bottom { return button }
  }

  none
}
