// Reloads, other tabs and full storage. Crashes are in crash.tests, and damage is in damage.tests.
import test_tabs { css, open_tab, wait }
import ./helpers { open_save, play_days, read }
import ./sample_saves { won_month, wound_back }

with test_tabs

test "after a reload, today's decrees can still be repealed" {
  tab = open_tab("/")
  play_days(tab, 1)
  tab.click(css("#fuss"))
  tab.reload()
  expect read(tab, "#day, #cookies, #nap") == "2 of 30 | 51 | 1:34"
  tab.click("Repeal")
  tab.reload()
  expect read(tab, "#day, #cookies, #nap") == "2 of 30 | 81 | 1:29"
}

test "an afternoon that a reload cuts short is paid once, in full" {
  tab = open_tab("/")
  tab.click("Refuse to nap!")
  wait(1s)
  tab.reload()
  expect read(tab, "#day, #cookies, #advance") == "2 of 30 | 81 | Refuse to nap!"
}

test "two tabs play one game, whatever the other was in the middle of" {
  first = open_tab("/")
  second = open_tab("/")
  second.click(css("#red-tape"))
  first.click("Refuse to nap!")
  wait(1s)
  second.click("Taste the milk")
  wait(10s)
  for tab in [first, second] {
    expect read(tab, "#day, #cookies, #nap, #advance") == "2 of 30 | 1 | 1:43 | Refuse to nap!"
  }
}

test "a tab that missed another's days doesn't save its own first day over them" {
  tab = open_tab("/")
  tab.store(:local, "reign", `{"days_played":20}`, is_heard: false)
  tab.click(css("#fuss"))
  tab.reload()
  expect read(tab, "#day") == "21 of 30"
}

const own_month = `{"days_played":4,"decrees":[{"day":5,"decree":{"fuss":"make_bed"}}]}`

test "whatever a tab does to a month that has changed unheard, it takes up the saved one" {
  set_time_limit(3m)

  // The other tab has played on, repealed the decree, or started over.
  (newer, day_and_jar) = each(
    (`{"days_played":5,"decrees":[]}`, "6 of 30 | 186"),
    (`{"days_played":4,"decrees":[]}`, "5 of 30 | 161"),
    (`{"days_played":0,"decrees":[]}`, "1 of 30 | 50"),
  )

  presses: List<Text> = each(
    [css("#fuss")],
    [css("#office")],
    [css("#red-tape"), "Taste the milk"],
    ["Repeal"],
    ["Refuse to nap!"],
    ["Start over", "Abdicate"],
  )

  tab = open_save(own_month)
  tab.store(:local, "reign", newer, is_heard: false)
  for target in presses { tab.click(target) }
  expect tab.stored(:local, "reign") == newer
  expect read(tab, "#day, #cookies, #advance") == "{day_and_jar} | Refuse to nap!"
  expect tab.is_visible("The month had moved on in another tab, so that wasn't done.")

  // From there it plays and saves as usual.
  tab.click("Inspect the pillows")
  tab.click(css("#fuss"))
  tab.reload()
  expect tab.count(css("#inspect_pillows .seal")) == 1
}

test "a win that gives way to another tab's month isn't put on record" {
  tab = open_save(wound_back(won_month, 17))
  is_overtaken = each(false, true)
  if is_overtaken { tab.store(:local, "reign", won_month, is_heard: false) }
  tab.click("Refuse to nap!")
  expect tab.stored(:local, "wins")
    == if is_overtaken { none } else { `{"days":[18],"other_months":[]}` }
}

test "a month that's still open is saved again if the browser has cleared its storage" {
  tab = open_tab("/")
  play_days(tab, 1)
  tab.store(:local, "reign", none, is_heard: false)
  tab.click(css("#fuss"))
  tab.reload()
  expect read(tab, "#day, #cookies") == "2 of 30 | 51"
}

test "a sound save is never called damaged, in either tab, saved or not" {
  first = open_tab("/")
  second = open_tab("/")
  first.set_storage_full(each(false, true))
  always(
    () => first.count(css(".damaged")) + second.count(css(".damaged")) == 0,
    () => {
      first.click(css("#fuss"))
      play_days(first, 1)
      second.click(css("#fuss"))
      second.click("Repeal")
    },
  )
}

test "the game goes on when nothing can be saved" {
  tab = open_tab("/")
  tab.set_storage_full(true)
  play_days(tab, 2)
  expect read(tab, "#day, #cookies") == "3 of 30 | 110"

  // Once there's room again, the next save has the days that were missed.
  expect tab.is_visible("Your changes couldn't be saved on this device.")
  tab.set_storage_full(false)
  tab.click(css("#fuss"))
  tab.reload()
  expect read(tab, "#day, #cookies") == "3 of 30 | 80"
}
