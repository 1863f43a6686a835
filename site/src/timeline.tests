import test_tabs { css, open_tab }
import ./helpers { play_days }

with test_tabs

test "the first afternoon's chart has every chore, and marks the longest chain" {
  tab = open_tab("/")
  expect tab.count(css(".chore")) == 32
  expect tab.texts(css(".nap")) == ["Nap 1:31"]
  expect tab.texts(css(".critical .name")) == [
    "Gather goose down",
    "Stuff the pillows",
    "Inspect the pillows",
    "Make the bed",
    "Evict the monsters",
    "Draw the curtains",
  ]
  expect tab.count(css(".wait.taut")) == 5
}

test "a chore is drawn at its time, on a ruler of 40 minutes" {
  tab = open_tab("/")

  // The milk warms from 13:30 for 7 minutes, with 7 to spare. The stove was lit after 4.
  expect tab.attribute(css("#warm_milk .bar"), "style") == "left: 33.75%; width: 17.5%;"
  expect tab.attribute(css("#warm_milk .time-to-spare"), "style") == "left: 51.25%; width: 17.5%;"
  expect tab.count(css(`.wait[d="M10 28.5 V30.5 H33.75"]`)) == 1
  expect tab.count(css("#catch_king .servant")) == 3
  expect tab.attribute(css(".mark", text: "1:10"), "style") == "left: 25%;"
  expect tab.attribute(css(".nap"), "style") == "left: 78.75%;"
  expect tab.attribute(css("progress"), "max") == "18000"
  expect tab.attribute(css("progress"), "value") == "1890"
}

test "an office hatches two minutes of each bar in its wing" {
  tab = open_tab("/")
  play_days(tab, 1)
  tab.click("Wake the cow")
  tab.click(css("#office"))
  expect tab.attribute(css("#wake_cow .bar"), "style") == "left: 0%; width: 20%;"
  expect tab.attribute(css("#wake_cow .paperwork"), "style") == "width: 25%;"
  expect tab.attribute(css("#make_bed .paperwork"), "style") == "width: 0%;"
}
