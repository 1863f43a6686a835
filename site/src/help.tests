import test_tabs { css, open_tab }
import ./helpers { play_afternoon, play_days, read }

with test_tabs

test "the help explains the months, the Queen and the tantrum" {
  tab = open_tab("/")
  tab.click("How to play")
  expect read(tab, "dialog li b").ends_with("The months | The Queen | A tantrum")
  expect read(tab, "dialog li").contains("puts back one tape that she has cut")
  expect read(tab, "dialog li").contains("every month but January, every 5 nights until day 25.")
}

test "the keys do what the help says" {
  tab = open_tab("/")
  play_days(tab, 2)
  tab.press("f")
  tab.press("o")
  expect read(tab, "#cookies") == "20"
  tab.press("ctrl+z")
  expect read(tab, "#cookies") == "80"
  tab.press("t")
  expect tab.is_visible(css(".prompt"))
  tab.press("escape")
  expect not tab.is_visible(css(".prompt"))
}

test "the keys decree nothing behind the help, or at night" {
  tab = open_tab("/")
  tab.click("How to play")
  tab.press("f")
  tab.click("We understand")
  play_afternoon(tab)
  tab.press("f")
  tab.press("t")
  expect tab.count(css(".prompt")) == 0
  tab.click("Wake up")
  expect read(tab, "#cookies") == "81"
}
