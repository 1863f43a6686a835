// That nothing on the timeline hides anything else. These need a real browser's layout.
import test_tabs { css, open_tab, wait }
import ./helpers { open_save }
import ./sample_saves { taped_february, won_month, wound_back }

with test_tabs

test "in a wide window, the red tape's prompt keeps to a gap in the status bar, however scrolled" {
  set_time_limit(2m)
  (width, height) = each((1280, 720), (1280, 800), (960, 700), (1920, 900))
  tab = open_save(`{"month":"september","days_played":24}`, window: (width, height))
  tab.click("Light the night-light")
  bar_height = tab.bounding_box(css(".status-bar")).height
  tab.press("t")
  for row in ["Hush the peacocks", "Taste the milk"] {
    tab.focus(row)
    prompt = tab.bounding_box(css(".prompt"))
    bar = tab.bounding_box(css(".status-bar"))
    expect bar.height == bar_height and 0.0 <= bar.y and bar.y + bar.height <= F64(height)
    expect bar.y <= prompt.y and prompt.y + prompt.height <= bar.y + bar.height
    expect 0.0 <= prompt.x and prompt.x + prompt.width <= F64(width)
    others = tab.bounding_boxes(css("#day, #cookies, #nap, .repeal, #advance, :focus"))
    expect others.count(other => other.overlaps(prompt)) == 0
  }
}

const monsters_decree = `{"day":6,"decree":{"red_tape":["light_stove","evict_monsters"]}}`

test "at 1280 by 800, the Queen's forecast can be read while the red tape is held" {
  set_time_limit(2m)
  tab = open_save(taped_february(9, later_decrees: [monsters_decree]), window: (1280, 800))
  tab.click("Draw the curtains")
  tab.press("t")
  expect tab.has_text(css(".threat"), "The Queen comes tonight.")

  // The tantrum's notice comes above the forecast, and mustn't push it out of the window.
  threat = tab.bounding_box(css(".threat"))
  expect tab.bounding_box(css(".unused")).y < threat.y
  expect not tab.bounding_box(css(".prompt")).overlaps(threat)
  expect tab.bounding_box(css("#palace")).y == 0.0 and threat.y + threat.height <= 800.0
}

test "the pin covers none of the ruler's labels, and is shown whole" {
  set_time_limit(3m)
  tab = open_tab("/")
  tab.resize(each(360, 720, 960, 1280), 800)
  for days in [0, 4, 9, 14, 16, 17, 18] {
    tab.store(:local, "reign", wound_back(won_month, days))
    wait(1s)
    pin = tab.bounding_box(css(".pin span"))
    labels = tab.bounding_boxes(css(".mark span"))
    expect (days, labels.count(label => label.overlaps(pin))) == (days, 0) and labels.size > 1
    timeline = tab.bounding_box(css(".timeline"))
    expect pin.x + pin.width <= timeline.x + timeline.width
    expect labels.all(label => label.width == 0.0 or label.y >= timeline.y)
  }
}
