import test_tabs { css, open_tab }
import ./helpers { play_days, read }

with test_tabs

test "the Chancellor's advice follows what the King has tried" {
  tab = open_tab("/")
  expect read(tab, ".advice").contains("pick a gold chore")
  tab.click(css("#fuss"))
  expect read(tab, ".advice").contains("refuse to nap")
  play_days(tab, 2)
  expect read(tab, ".advice").contains("Save up for red tape")
  tab.click(css("#red-tape"))
  tab.click("Taste the milk")
  expect read(tab, ".advice").contains("The laundry's fusses are half price today.")
  tab.click("Pump the water")
  expect read(tab, "#fuss .price") == "15"
}
