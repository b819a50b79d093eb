// Double clicks, on a page that may move between one click and the other.
import browser

import ./game { game }
import ./rules/bay { BoxId }

pub helper pointer(play: game) {
  // The boxes that the last two presses were on.
  var pressed: (BoxId?, BoxId?) = (none, none)

  // The browser reports a double click wherever its second click lands, even if the first was on
  // something that has since closed or moved.
  task number_by_double_click {
    document.on_pointerdown(press => @pressed = (@pressed.1, box_under(press)))
    document.on_dblclick(_ => {
      if @pressed.0 is some(box) and @pressed.1 == box {
        play.pick(box)
        play.give_next_number()
      }
    })
  }
}

fn box_under(press: MouseEvent) -> BoxId? {
  press.target_element?.closest(".box")?.get_attribute("data-box")?.to_int()
}
