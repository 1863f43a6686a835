// That nothing on the timeline hides anything else. These need a real browser's layout.
import test_tabs { css, open_tab, wait }

with test_tabs

test "in a wide window, the red tape's prompt covers no row, wherever the page is scrolled" {
  set_time_limit(2m)
  tab = open_tab("/")
  (width, height) = each((1280, 720), (1280, 800), (960, 700), (1920, 900))
  tab.resize(width, height)
  tab.click("Light the night-light")
  tab.press("t")
  prompt = tab.bounding_box(css(".prompt"))
  timeline = tab.bounding_box(css(".timeline"))
  expect timeline.x + timeline.width <= prompt.x and prompt.x + prompt.width <= F64(width)
  expect prompt.y + prompt.height <= F64(height)
}

const won_month: Str = embed "golden/won_month.json"

test "the pin covers none of the ruler's labels, and is shown whole" {
  set_time_limit(3m)
  tab = open_tab("/")
  tab.resize(each(360, 720, 960, 1280), 800)
  for days in [0, 4, 9, 14, 16, 17, 18] {
    tab.store(:local, "reign", won_month.replace(`"days_played":18`, "\"days_played\":{days}"))
    wait(1s)
    pin = tab.bounding_box(css(".pin span"))
    labels = tab.bounding_boxes(css(".mark span"))
    expect (days, labels.count(label => label.overlaps(pin))) == (days, 0) and labels.size > 1
    timeline = tab.bounding_box(css(".timeline"))
    expect pin.x + pin.width <= timeline.x + timeline.width
    expect labels.all(label => label.width == 0.0 or label.y >= timeline.y)
  }
}
