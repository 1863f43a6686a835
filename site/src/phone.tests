import test_tabs { css, open_tab }
import ./helpers { play_days, read }

test "the game fits a phone, and its desk doesn't cover what has to be picked" with test_tabs {
  set_time_limit(2m)
  tab = open_tab("/")
  tab.resize(360, 740)
  expect not tab.overflows_horizontally(css("html"))
  play_days(tab, 1)
  tab.click("Wake the cow")
  tab.click(css("#red-tape"))
  tab.click("Draw the curtains")
  expect read(tab, "#nap") == "1:53" and not tab.overflows_horizontally(css("html"))

  // The afternoon brings the palace back into view.
  tab.click("Taste the milk")
  expect tab.bounding_box(css("#palace")).y < 0.0
  tab.click("Refuse to nap!")
  expect tab.bounding_box(css("#palace")).y == 0.0
}
