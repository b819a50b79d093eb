// A short message, which floats over the harbor or the strip, so it never covers or moves the tally
// or the tools. A toast is fixed to the window, and they could scroll under it.
import page

// The height that a notice needs, with its margins.
const room = 110.0

pub view Notice(text: Text?) {
  var is_below = false

  task stay_in_sight {
    run while text is not none

    await page.watch_rect("#radio", rect => {
      if rect is some(radio) { @is_below = radio.y + radio.height < room }
    })
  }

  <div id="notice" class.below={@is_below} role="status">
    if text is some(words) { <p>{words}</p> }
  </div>
}
