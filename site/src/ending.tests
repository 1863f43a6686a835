import test_tabs { BrowserTab, becomes_true, css, open_tab }
import ./balance { winning_game }
import ./decrees { Decree }
import ./helpers { open_save, play_afternoon, play_days, read, status }
import ./sample_saves { last_morning, won_month, wound_back }

with test_tabs

fn buy(tab: BrowserTab, decree: Decree) {
  targets: List<Text> = match decree {
    :fuss(chore) => [chore.title, css("#fuss")]
    :office(wing) => [wing.chores()[0].title, css("#office")]
    :red_tape(tape) => [tape.chore.title, css("#red-tape"), tape.need.title]
  }

  for target in targets { tab.click(target) }
}

test "a whole month can be won by clicking, and the record outlasts it" {
  set_time_limit(3m)
  plan = winning_game(:january)
  tab = open_tab("/")
  var day = 1
  for statute in plan.statutes {
    play_days(tab, statute.day - day)
    day = statute.day
    buy(tab, statute.decree)
  }

  expect read(tab, ".forecast") == "This afternoon is the last. Nanny can do no more."
  expect tab.count(css(".ribbon")) == plan.statutes.count(statute => statute.decree is :red_tape(_))
  play_afternoon(tab)
  expect read(tab, "#cookies, .ending h2") == "{plan.cookies} | Supper is served!"
  expect tab.attribute(css(".king"), "data-mood") == "feasting"

  tab.click("Begin a new month")
  tab.click(css("input[value=january]"))
  tab.click("Start afresh")
  tab.reload()
  expect read(tab, "#day, #cookies, #nap") == "1 of 30 | 50 | 1:31"
  lose(tab)
  expect read(tab, ".ending small") == "Your earliest supper in January was on day {day}."
}

fn lose(tab: BrowserTab) {
  play_days(tab, 29)
  tab.click("Refuse to nap!")

  // The second click lands on "Begin a new month", and mustn't sweep the ending away.
  tab.double_click(css("#advance"))
}

test "a month of naps ends on the thirtieth day" {
  set_time_limit(2m)
  tab = open_tab("/")
  lose(tab)
  expect tab.texts(css("#day, .ending h2, .ending p, .ending small")) == [
    "30 of 30",
    "Nanny wins the month",
    "The King napped every day, and never later than 1:31.",
    "History will call him Otto the Well Rested.",
  ]
}

test "a press that was meant for Skip ahead doesn't erase the month that ended under it" {
  tab = open_save(`{"days_played":29}`)
  tab.set_frame_rate(4)
  tab.click("Refuse to nap!")
  tab.focus("Skip ahead")
  expect becomes_true(10s, () => tab.is_visible("Begin a new month"))
  if each(true, false) { tab.click(css("#advance")) } else { tab.press("enter") }
  tab.reload()
  expect read(tab, "#day, .ending h2") == "30 of 30 | Nanny wins the month"
}

test "a finished month is kept if the player thinks again, or presses Enter twice" {
  tab = open_save(`{"days_played":30}`)
  tab.press_in("Begin a new month", "enter")
  expect tab.is_visible("Start a new month?")
  if each(true, false) { tab.click("Cancel") } else { tab.press("enter") }
  expect read(tab, "#day, .ending h2") == "30 of 30 | Nanny wins the month"
}

test "the record is the earliest of all the wins" {
  tab = open_save(`{"days_played":30}`, records: `{"days":[25,19,22]}`)
  expect read(tab, ".ending small") == "Your earliest supper in January was on day 19."
}

test "the status bar and the pin speak of no nap after a win, but do after a loss" {
  tab = open_save(won_month)
  expect read(tab, ".status-bar dt, .pin") == "January | Cookies | Chores done | Supper | Done 6:00"
  tab.store(:local, "reign", `{"days_played":30}`)
  expect read(tab, ".status-bar dt, .pin") == "January | Cookies | Nap at | Supper | Nap 1:25"
}

test "ten seconds short of supper isn't a win, and the next day's is" {
  tab = open_save(wound_back(won_month, 17))
  tab.click("Repeal")
  play_days(tab, 1)
  expect status(tab) == "January | 19 of 30 | 353 | 5:43"

  tab.click("Wake the cow")
  for _ in 0..2 { tab.click(css("#office")) }
  expect read(tab, "#cookies, #nap") == "173 | 5:59"
  expect tab.attribute(css("progress"), "value") == "{5 * 60 * 60 - 10}"
  play_afternoon(tab)
  expect read(tab, ".earned") == "+299 cookies" and tab.count(css(".ending")) == 0

  tab.click("Wake up")
  tab.click(css("#office"))
  play_afternoon(tab)
  expect status(tab) == "January | 20 of 30 | 595 | 6:03"
  expect read(tab, ".ending h2, .ending b") == "Supper is served! | Otto the Unyawning"
  expect read(tab, ".speech") == "SUPPER! We told you We were not tired."
}

test "a win on day 18 is Otto the Sleepless's" {
  expect read(open_save(won_month), ".ending b") == "Otto the Sleepless"
}

test "a loss whose latest nap is after three is Otto the Fidgety's" {
  tab = open_save(last_morning)
  play_afternoon(tab)
  expect read(tab, "#cookies, .ending h2") == "593 | Nanny wins the month"
  expect read(tab, ".ending p")
    == "The King napped every day, and never later than 3:02. | History will call him Otto the Fidgety."
  expect read(tab, ".advice")
    == "The Chancellor: “A month for the history books, Sire. Shall we have another?”"
}

test "a lost month ends with its latest nap, and its totals" {
  tab = open_save(last_morning)
  expect read(tab, ".forecast") == "This afternoon is the last. Nanny can do no more."

  // Without today's decrees, the latest nap is the 25th day's. Nanny found no move on six nights.
  tab.click("Repeal")
  tab.click("Repeal")
  play_afternoon(tab)
  expect read(tab, ".ending p")
    == "The King napped every day, and never later than 2:57. | History will call him Otto the Well Rested."
  expect read(tab, ".totals dd") == "2,296 | 18 | 23"
}
