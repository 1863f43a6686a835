import test_tabs { css, open_tab }
import ./helpers { play_days, read }

with test_tabs

test "the statute book lists each decree, newest first" {
  tab = open_tab("/")
  tab.click("Statute book")
  expect tab.is_visible("The pages are blank. The King has decreed nothing.")

  // Picking a chore turns back to the desk.
  tab.click("Inspect the pillows")
  tab.click(css("#fuss"))
  play_days(tab, 1)
  tab.click("Fetch the honey")
  tab.click(css("#fuss"))
  tab.click("Statute book")
  expect tab.texts(css(".statutes li > *")) == [
    "Thank every bee",
    "Day 2 · 30 cookies · gained nothing at the time",
    "Require a second pillow inspection",
    "Day 1 · 15 cookies · gained 6 min",
  ]
}

test "the month's chart has a column for each nap" {
  tab = open_tab("/")
  tab.double_click(css("#fuss"))
  play_days(tab, 2)
  tab.click("The month")

  // The first day takes 47:30, and Nanny halves 21 minutes of that. Supper is 130 high.
  expect read(tab, ".totals dd") == "84 | 2 | 2"
  expect tab.count(css(".month rect")) == 2
  expect tab.attribute(css(`[data-tip="Day 1: 1:47"]`), "height") == "20"
  expect tab.attribute(css(`[data-tip="Day 2: 1:37"]`), "height") == "16"
}
