import test_tabs { css, open_tab }
import ./helpers { play_afternoon, play_days, read }

with test_tabs

test "the Chancellor's advice follows what the King has tried" {
  tab = open_tab("/")
  expect read(tab, ".advice").contains("pick a gold chore")
  tab.click(css("#fuss"))
  expect read(tab, ".advice").contains("refuse to nap")
  play_days(tab, 2)
  expect read(tab, ".advice").contains("Save up for red tape")
  tab.click(css("#red-tape"))
  tab.click("Taste the milk")
  expect read(tab, ".advice").contains("The laundry's fusses are half price today.")
  tab.click("Pump the water")
  expect read(tab, "#fuss .price") == "15"
}

test "the help explains the months, the Queen and the tantrum" {
  tab = open_tab("/")
  tab.click("How to play")
  expect read(tab, "dialog li b").ends_with("The months | The Queen | A tantrum")
  expect read(tab, "dialog li").contains("puts back one tape that she has cut")
  expect read(tab, "dialog li").contains("every month but January, every 5 nights until day 25.")
}

test "the keys do what the help says" {
  tab = open_tab("/")
  play_days(tab, 2)
  tab.press("f")
  tab.press("o")
  expect read(tab, "#cookies") == "20"
  tab.press("ctrl+z")
  expect read(tab, "#cookies") == "80"
  tab.press("t")
  expect tab.is_visible(css(".prompt"))
  tab.press("escape")
  expect not tab.is_visible(css(".prompt"))
}

test "the keys decree nothing behind the help, or at night" {
  tab = open_tab("/")
  tab.click("How to play")
  tab.press("f")
  tab.click("We understand")
  play_afternoon(tab)
  tab.press("f")
  tab.press("t")
  expect tab.count(css(".prompt")) == 0
  tab.click("Wake up")
  expect read(tab, "#cookies") == "81"
}

test "starting over asks first, and works in the middle of an afternoon" {
  tab = open_tab("/")
  play_days(tab, 1)
  tab.click("Start over")
  tab.click("Cancel")
  expect read(tab, "#day") == "2 of 30"
  tab.click("Refuse to nap!")
  tab.click("Start over")
  tab.click("Abdicate")
  expect read(tab, "#day, #cookies, #advance") == "1 of 30 | 50 | Refuse to nap!"
}

test "a toddler at the keyboard can't break the page" {
  set_time_limit(5m)
  tab = open_tab("/")
  tab.set_frame_rate(4)
  tab.run_random_steps(150)
}
