// What a click does before the control that it's on hears of it.
import browser

import ./keyboard { keyboard }

pub helper pointer(keys: keyboard) {
  // Writing a digit can move the page, so that waits until the browser has chosen what was clicked.
  // A mouse's other buttons make no click.
  task end_typed_numbers {
    document.on_pointerdown(press => {
      if press.button != 0 and writes_digit(press) { keys.finish_number() }
    })

    document.on_click(click => if writes_digit(click) { write_digit(click) }, capture: true)
  }

  fn writes_digit(press: MouseEvent) -> Bool {
    keys.prompt is not none and press.target_element?.closest(".drops-digit") is none
  }

  action write_digit(click: MouseEvent) {
    overlap if running

    disabled = disabled_button_at(click.client_x, click.client_y)
    keys.finish_number()

    // The digit may have given that button something to do.
    button = disabled else return
    await next_draw()
    await button.click()
  }
}

// The radio's button is left out, since it would number a box that it hadn't yet named.
fn disabled_button_at(x: F64, y: F64) -> HTMLElement? {
  for button in document.query_selector_all("button:disabled:not(#next-number)") {
    place = button.get_bounding_client_rect()
    if place.left <= x < place.right and place.top <= y < place.bottom { return button }
  }

  none
}
