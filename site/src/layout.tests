import test_tabs { becomes_true, css, open_tab }

with test_tabs

test "the biggest ship fits a phone, a tablet and a laptop, with the latest frame in view" {
  set_time_limit(120s)
  (width, height) = each((340, 700), (920, 700), (1366, 768))
  tab = open_tab("/?ship=leviathan&job=1")
  tab.resize(width, height)
  for _ in 0..4 { tab.click("Hint") }
  tab.click("Skip to the latest turn")
  expect not tab.overflows_horizontally(css("html"))

  (caption, card) = (tab.bounding_box(css("#frame-1 p")), tab.bounding_box(css("#frame-1")))
  expect caption.y + caption.height <= card.y + card.height

  controls = tab.bounding_box(css(".transport"))
  expect not tab.bounding_boxes(css("#aboard .box")).any(box => box.overlaps(controls))
  expect becomes_true(10s, () => {
    frame = tab.bounding_box(css("#strip .next"))
    0.0 <= frame.x and frame.x + frame.width <= F64(width)
  })
}
