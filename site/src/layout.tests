// That nothing on the timeline hides anything else. These need a real browser's layout.
import test_tabs { css, open_tab }

with test_tabs

test "in a wide window, the red tape's prompt covers no row, wherever the page is scrolled" {
  set_time_limit(2m)
  tab = open_tab("/")
  (width, height) = each((1280, 720), (1280, 800), (960, 700), (1920, 900))
  tab.resize(width, height)
  tab.click("Light the night-light")
  tab.press("t")
  prompt = tab.bounding_box(css(".prompt"))
  timeline = tab.bounding_box(css(".timeline"))
  expect timeline.x + timeline.width <= prompt.x and prompt.x + prompt.width <= F64(width)
  expect prompt.y + prompt.height <= F64(height)
}
