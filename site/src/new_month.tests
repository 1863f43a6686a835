import test_tabs { BrowserTab, css, open_tab }
import ./helpers { open_save, play_afternoon, play_days, read, start_month }
import ./sample_saves { won_february, won_month, wound_back }

with test_tabs

fn suggestion(tab: BrowserTab) -> Text { read(tab, ".calendar label:has(:checked) b") }

test "a new player starts in January, and can choose any month" {
  tab = open_tab("/")
  expect read(tab, "#month, #day, #cookies, #nap") == "January | 1 of 30 | 50 | 1:31"
  tab.click("Start over")
  expect tab.texts(css(".calendar b")).join(" ")
    == "January February March April May June July August September October November December"
  tab.click("Cancel")

  start_month(tab, :february)
  expect read(tab, "#month, #day, #cookies, #nap") == "February | 1 of 30 | 50 | 1:30"
  tab.click("Taste the milk")
  expect read(tab, ".facts").starts_with("Takes 2 servants 6 min.")

  start_month(tab, :december)
  tab.reload()
  expect read(tab, "#month, #day, #cookies, #nap") == "December | 1 of 30 | 50 | 1:37"
  tab.click("Hush the peacocks")
  expect read(tab, ".facts").starts_with("Takes 1 servant 4 min.")
}

test "starting over asks first, and works in the middle of an afternoon" {
  tab = open_tab("/")
  play_days(tab, 1)
  tab.click("Start over")
  tab.click("Cancel")
  expect read(tab, "#day") == "2 of 30"
  tab.click("Refuse to nap!")
  tab.click("Start over")
  tab.click("Abdicate")
  expect read(tab, "#day, #cookies, #advance") == "1 of 30 | 50 | Refuse to nap!"
}

test "a month that's unfinished or lost is suggested again, whatever was picked last time" {
  tab = open_save(each(`{"month":"may"}`, `{"month":"may","days_played":30}`))
  tab.click("Start over")
  expect suggestion(tab) == "May"
  tab.click(css("input[value=july]"))
  expect suggestion(tab) == "July"
  tab.click("Cancel")
  tab.click("Start over")
  expect suggestion(tab) == "May"
}

test "an old win is January's, February is suggested next, and declining changes nothing" {
  tab = open_save(won_month, records: `{"days":[18]}`)
  tab.click("Begin a new month")
  expect suggestion(tab) == "February"
  expect tab.texts(css(".calendar small"))
    == ["Supper on day 18"] + List<Text>.filled(11, "No supper yet")

  tab.click(css("input[value=march]"))
  if each(true, false) { tab.click("Cancel") } else { tab.press("escape") }
  expect tab.count(css("dialog")) == 0
  expect read(tab, "#month, #day, .ending h2") == "January | 18 of 30 | Supper is served!"
  expect tab.stored(:local, "reign") == won_month and tab.stored(:local, "wins") == `{"days":[18]}`
}

test "a win in February goes on February's record, and leaves January's" {
  tab = open_save(wound_back(won_february, 27), records: `{"days":[18]}`)
  play_afternoon(tab)
  tab.reload()
  expect read(tab, ".damaged, .ending small") == "Your earliest supper in February was on day 28."
  tab.click("Begin a new month")
  expect suggestion(tab) == "March"
  expect tab.texts(css(".calendar small"))
    == ["Supper on day 18", "Supper on day 28"] + List<Text>.filled(10, "No supper yet")
}

test "an ending shows its own month's earliest supper, and no other's" {
  tab = open_save(`{"month":"may","days_played":30}`)

  // These come from another tab.
  wins = `[{"month":"may","day":29},{"month":"june","day":21},{"month":"may","day":26}]`
  tab.store(:local, "wins", `{"days":[18],"other_months":` + wins + `}`)
  expect read(tab, ".ending small") == "Your earliest supper in May was on day 26."
  tab.store(:local, "reign", `{"month":"july","days_played":30}`)
  expect read(tab, ".ending h2, .ending small") == "Nanny wins the month"
}

test "the keys decree nothing behind the question" {
  tab = open_tab("/")
  tab.click("Start over")
  tab.press("f")
  tab.click("Cancel")
  expect read(tab, "#cookies") == "50"
}

test "a month that's chosen in one tab is played in both" {
  first = open_tab("/")
  second = open_tab("/")
  start_month(first, :december)
  second.click("Refuse to nap!")
  expect read(first, "#month, #day, #cookies") == "December | 2 of 30 | 87"
}

test "on a phone, every month and both answers are in reach" {
  set_time_limit(2m)
  tab = open_tab("/")
  tab.resize(360, 640)
  start_month(tab, :september)
  expect read(tab, "#month") == "September" and not tab.overflows_horizontally(css("html"))
  tab.click("Start over")
  expect not tab.overflows_horizontally(css("dialog"))
}
