import test_tabs { css, open_tab, wait }
import ./helpers { open_save, play_afternoon, play_days, read }
import ./sample_saves { last_morning, wound_back }

with test_tabs

test "an afternoon earns a cookie a minute, and then Nanny does what was forecast" {
  tab = open_tab("/")
  tab.set_frame_rate(10)
  tab.click(css("#fuss"))

  // A second servant halves the 11 minutes of inspection. The sock has the most time to spare.
  move = "a servant from “Find the other sock” to “Inspect the pillows”"
  expect read(tab, ".forecast") == "Tonight Nanny will save 5 min 30 s by moving {move}."
  tab.click("Refuse to nap!")
  wait(6s)
  expect read(tab, ".report > *")
    == "Asleep at 1:37 | +37 cookies"
      + " | The whole palace was waiting on “Draw the curtains”."
      + " | By candlelight, Nanny moves {move}. That saves her 5 min 30 s."
  expect read(tab, "#day, #cookies, #nap") == "1 of 30 | 72 | 1:37"
  tab.click("Wake up")
  expect read(tab, "#day, #cookies, #nap") == "2 of 30 | 72 | 1:32"
  expect read(tab, "#announcer") == "Day 2. The chores end at 1:32. The jar has 72 cookies."
  expect (tab.count(css("#inspect_pillows .servant")), tab.count(css("#find_sock .servant")))
    == (2, 1)
  expect read(tab, "#inspect_pillows .moved, #find_sock .moved") == "+1 | −1"
}

test "halfway through, the page shows the time, the takings and what's under way" {
  tab = open_tab("/")
  tab.set_frame_rate(10)
  tab.click("Refuse to nap!")
  wait(2150ms)

  // Wing by wing, 5 + 2 + 2 + 4 + 2 + 4 chores end within 14 minutes.
  expect read(tab, "#cookies, .report h2, .report p")
    == "64 | 1:14, and still awake | +14 cookies | 19 of 32 chores done. Under way:"
  expect read(tab, ".report li")
    == "Inspect the pillows | Read the story | Tune the harp | Dry the sheets | Bathe the King | Warm the milk"

  // Neither the night's move nor the day's total is given away early.
  tab.click("The month")
  expect read(tab, ".totals dd") == "0 | 0 | 0" and tab.count(css(".moved")) == 0
}

test "nothing can be decreed or repealed once the afternoon has begun" {
  tab = open_tab("/")
  tab.click(css("#fuss"))
  tab.click("Refuse to nap!")
  expect tab.is_disabled("Repeal") and tab.count(css(".decree")) == 0
  tab.click("Skip ahead")
  tab.click("Wake up")
  expect tab.is_disabled("Repeal") and read(tab, "#cookies") == "72"
}

test "a double click on Wake up doesn't throw away the next morning" {
  tab = open_tab("/")
  play_afternoon(tab)
  tab.double_click(css("#advance"))
  wait(10s)
  expect read(tab, "#day, #cookies, #advance") == "2 of 30 | 81 | Refuse to nap!"
}

test "left alone, Nanny runs out of moves" {
  tab = open_tab("/")
  play_days(tab, 10)
  expect read(tab, ".forecast b") == "Nanny is stumped."
  expect tab.count(css(".moved")) == 0
}

test "when two chains end together, the report names both, and Nanny finds no move" {
  tab = open_tab("/")
  play_days(tab, 3)
  play_afternoon(tab)
  expect tab.texts(css(".report > *")) == [
    "Asleep at 1:25",
    "+25 cookies",
    "The whole palace was waiting on “Sing the lullaby” and “Button the pajamas”.",
    "Nanny paces all night, but finds no move that would save her a second.",
  ]
  tab.click("Wake up")
  expect read(tab, "#day, #cookies") == "5 of 30 | 161"
}

test "late in a month, the night's report is that night's" {
  tab = open_save(wound_back(last_morning, 25))
  play_afternoon(tab)
  expect read(tab, ".report h2, .earned, .overnight")
    == "Asleep at 2:51 | +111 cookies"
      + " | By candlelight, Nanny moves a servant from “Dry the sheets” to “Muffle the bell”."
      + " That saves her 1 min."
  tab.click("Wake up")
  expect read(tab, "#day, #nap") == "27 of 30 | 2:50"
  play_afternoon(tab)
  expect read(tab, ".overnight")
    == "Nanny paces all night, but finds no move that would save her a second."
}
