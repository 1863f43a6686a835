import test_tabs { css, open_tab, role, wait }
import ./helpers { play_days }

with test_tabs

test "the hour of each day's nap can be read from the chart by keyboard" {
  tab = open_tab("/")
  play_days(tab, 2)
  tab.press_in("Today", "end")
  expect tab.count(css(".month rect")) == 2

  // The panel itself comes first.
  tab.press("tab")
  for hour in ["Day 1: 1:31", "Day 2: 1:29"] {
    tab.press("tab")
    wait(1s)
    expect tab.texts(role(:tooltip)) == [hour]
  }
}
