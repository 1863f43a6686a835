import test_tabs { css, open_tab }
import ./helpers { play_afternoon, read, status }

with test_tabs

test "the first day in README.md runs as it's shown" {
  tab = open_tab("/")
  expect status(tab) == "January | 1 of 30 | 50 | 1:31"
  tab.click("Inspect the pillows")
  expect tab.count(css("#inspect_pillows.critical")) == 1
  tab.click(css("#fuss strong", text: "Require a second pillow inspection"))
  expect status(tab) == "January | 1 of 30 | 35 | 1:37"
  play_afternoon(tab)
  expect read(tab, ".earned, .overnight")
    == "+37 cookies | By candlelight, Nanny moves a servant from “Find the other sock”"
      + " to “Inspect the pillows”. That saves her 5 min 30 s."
  tab.click("Wake up")
  expect status(tab) == "January | 2 of 30 | 72 | 1:32"
}

test "a toddler at the keyboard can't break the page" {
  set_time_limit(5m)
  tab = open_tab("/")
  tab.set_frame_rate(4)
  tab.run_random_steps(150)
}
