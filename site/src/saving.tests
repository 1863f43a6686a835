import test_tabs { css, open_tab, wait }
import ./helpers { open_save, play_days, read }
import ./sample_saves { goose_decree, stove_tantrum, taped_february, won_month, wound_back }

type Step = enact(Decree) | repeal | play_day

test "a game loads as it was saved" (month: Month, steps: [Step; 10]) {
  var game = Game(month)
  for step in steps {
    match step {
      :enact(decree) => game.enact(decree) catch _ { continue }
      :repeal => game.repeal()
      :play_day => game.play_day()
    }
  }

  expect json.decode<Save>(json.encode(save(game))).load() == game
}

// The King saves up for each wish in turn, so these months reach offices and red tape.
test "a long month loads as it was saved, with what's still to be repealed" (
  month: Month,
  wishes: [(Decree, Bool); 16],
) {
  set_time_limit(2m)
  var game = Game(month)
  for (decree, has_second_thoughts) in wishes {
    while not game.is_over() and decree.price(game.level(decree), game.day()) > game.cookies {
      game.play_day()
    }

    game.enact(decree) catch _ { continue }
    if has_second_thoughts and game.day() % 3 == 0 { game.repeal() }
  }

  expect json.decode<Save>(json.encode(save(game))).load() == game
}

test "a forged save gets no circle, no free decree and no extra days" {
  circle = SavedDecree { day: 9, decree: :red_tape(:wake_cow, :milk_cow) }
  too_dear = SavedDecree { day: 1, decree: :office(:kitchen) }
  game = Save { days_played: 999, decrees: [circle, too_dear] }.load()
  expect game.statutes.is_empty() and game.diary.size == 30
}

// These steps are few, so that they often meet.
const tapes = [
  Tape { chore: :light_stove, need: :draw_curtains },
  Tape { chore: :draw_curtains, need: :light_stove },
  Tape { chore: :gather_down, need: :sing_lullaby },
]

type TapeIndex = Int where 0 <= it < 3
type LateStep = fuss | buy(TapeIndex) | howl(TapeIndex) | repeal | play_day

test "a game with a tantrum loads as it was saved" (steps: [LateStep; 8]) {
  set_time_limit(2m)
  var game = json.decode<Save>(taped_february(9)).load()
  for step in steps {
    match step {
      :fuss => game.enact(:fuss(:light_stove)) catch _ { continue }
      :buy(i) => game.enact(:red_tape(tapes[i].chore, tapes[i].need)) catch _ { continue }
      :howl(i) => game.throw_tantrum(tapes[i]) catch _ { continue }
      :repeal => game.repeal()
      :play_day => game.play_day()
    }
  }

  expect json.decode<Save>(json.encode(save(game))).load() == game
}

// Players have saves in this form, so it mustn't change.
const with_tantrum = taped_february(9, later_decrees: [goose_decree], tantrum: stove_tantrum(10, 2))

test "a tantrum's turn is saved, since a tape that's bought after it costs more" {
  (turn, cookies) = each((2, 304 - 80), (1, 304 - 200))
  text = with_tantrum.replace(`"turn":2`, "\"turn\":{turn}")
  game = json.decode<Save>(text).load()
  expect game.cookies == cookies and json.encode(save(game)) == text
}

test "a forged tantrum is left out, or put in a turn that it could have, under the notice"
    with test_tabs {
  (from, to, nap) = each(
    (`"tantrum":{"day":10`, `"tantrum":{"day":5`, "1:49"),
    (`"tantrum":{"day":10`, `"tantrum":{"day":11`, "1:49"),
    (`"need":"draw_curtains"`, `"need":"evict_monsters"`, "1:49"),
    (`"turn":2`, `"turn":-1`, "2:12"),
    (`"turn":2`, `"turn":3`, "2:12"),
  )

  tab = open_save(with_tantrum)
  expect read(tab, "#cookies, #nap") == "224 | 2:12" and tab.count(css(".damaged")) == 0
  tab.store(:local, "reign", with_tantrum.replace(from, to))
  expect read(tab, "#cookies, #nap") == "224 | {nap}" and tab.count(css(".damaged")) == 1
}

test "after a reload, today's decrees can still be repealed" with test_tabs {
  tab = open_tab("/")
  play_days(tab, 1)
  tab.click(css("#fuss"))
  tab.reload()
  expect read(tab, "#day, #cookies, #nap") == "2 of 30 | 51 | 1:34"
  tab.click("Repeal")
  tab.reload()
  expect read(tab, "#day, #cookies, #nap") == "2 of 30 | 81 | 1:29"
}

test "an afternoon that a reload cuts short is paid once, in full" with test_tabs {
  tab = open_tab("/")
  tab.click("Refuse to nap!")
  wait(1s)
  tab.reload()
  expect read(tab, "#day, #cookies, #advance") == "2 of 30 | 81 | Refuse to nap!"
}

test "two tabs play one game, whatever the other was in the middle of" with test_tabs {
  first = open_tab("/")
  second = open_tab("/")
  second.click(css("#red-tape"))
  first.click("Refuse to nap!")
  wait(1s)
  second.click("Taste the milk")
  wait(10s)
  for tab in [first, second] {
    expect read(tab, "#day, #cookies, #nap, #advance") == "2 of 30 | 1 | 1:43 | Refuse to nap!"
  }
}

test "a tab that missed another's days doesn't save its own first day over them" with test_tabs {
  tab = open_tab("/")
  tab.store(:local, "reign", `{"days_played":20}`, is_heard: false)
  tab.click(css("#fuss"))
  tab.reload()
  expect read(tab, "#day") == "21 of 30"
}

const own_month = `{"days_played":4,"decrees":[{"day":5,"decree":{"fuss":"make_bed"}}]}`

test "whatever a tab does to a month that has changed unheard, it takes up the saved one"
    with test_tabs {
  set_time_limit(3m)

  // The other tab has played on, repealed the decree, or started over.
  (newer, day_and_jar) = each(
    (`{"days_played":5,"decrees":[]}`, "6 of 30 | 186"),
    (`{"days_played":4,"decrees":[]}`, "5 of 30 | 161"),
    (`{"days_played":0,"decrees":[]}`, "1 of 30 | 50"),
  )

  presses: List<Text> = each(
    [css("#fuss")],
    [css("#office")],
    [css("#red-tape"), "Taste the milk"],
    ["Repeal"],
    ["Refuse to nap!"],
    ["Start over", "Abdicate"],
  )

  tab = open_save(own_month)
  tab.store(:local, "reign", newer, is_heard: false)
  for target in presses { tab.click(target) }
  expect tab.stored(:local, "reign") == newer
  expect read(tab, "#day, #cookies, #advance") == "{day_and_jar} | Refuse to nap!"
  expect tab.is_visible("The month had moved on in another tab, so that wasn't done.")

  // From there it plays and saves as usual.
  tab.click("Inspect the pillows")
  tab.click(css("#fuss"))
  tab.reload()
  expect tab.count(css("#inspect_pillows .seal")) == 1
}

test "a win that gives way to another tab's month isn't put on record" with test_tabs {
  tab = open_save(wound_back(won_month, 17))
  is_overtaken = each(false, true)
  if is_overtaken { tab.store(:local, "reign", won_month, is_heard: false) }
  tab.click("Refuse to nap!")
  expect tab.stored(:local, "wins")
    == if is_overtaken { none } else { `{"days":[18],"other_months":[]}` }
}

test "a month that's still open is saved again if the browser has cleared its storage"
    with test_tabs {
  tab = open_tab("/")
  play_days(tab, 1)
  tab.store(:local, "reign", none, is_heard: false)
  tab.click(css("#fuss"))
  tab.reload()
  expect read(tab, "#day, #cookies") == "2 of 30 | 51"
}

test "a save that can't be read starts a new month" with test_tabs {
  tab = open_tab("/")
  play_days(tab, 1)
  tab.store(:local, "reign", "crumbs")
  tab.reload()
  expect read(tab, "#day, #cookies") == "1 of 30 | 50"
}

test "a save with an impossible month shows January's first day, under the notice" with test_tabs {
  tab = open_save(`{"month":"smarch","days_played":4}`)
  expect read(tab, "#month, #day") == "January | 1 of 30" and tab.count(css(".damaged")) == 1
}

test "a won month that no longer adds up isn't passed off as the one that was saved"
    with test_tabs {
  // The second day's decrees can't be paid for on the first.
  altered = won_month.replace(`"day":2,`, `"day":1,`).replace(`"day":3,`, `"day":1,`)
  tab = open_save(altered)
  expect read(tab, "#day") == "19 of 30" and tab.count(css(".damaged")) == 1

  // There's nothing to repeal, so this mustn't replace the save.
  tab.press("ctrl+z")
  expect tab.stored(:local, "reign") == altered
}

const early_month = Save {
  days_played: 2,
  decrees: [
    SavedDecree { day: 1, decree: :fuss(:make_bed) },
    SavedDecree { day: 3, decree: :office(:kitchen) },
  ],
}

test "the page has every decree of a save, or else says that it's damaged" with test_tabs {
  set_time_limit(3m)
  decree: Decree = each(
    :fuss(:inspect_pillows),
    :fuss(:make_bed),
    :office(:garden),
    :red_tape(:wake_cow, :make_bed),
    :red_tape(:wake_cow, :milk_cow),
  )

  added = SavedDecree { day: each(0..5), decree }
  decrees = (early_month.decrees + [added]).sorted_by(saved => saved.day)
  tab = open_save(json.encode(Save { ..early_month, decrees }))
  tab.click("Statute book")
  is_whole = tab.count(css(".statutes li")) == decrees.size
  expect tab.count(css(".damaged")) == if is_whole { 0 } else { 1 }
}

test "a damaged save is reported, and left as it is until the King plays on" with test_tabs {
  whole = json.encode(early_month)
  text = each(
    whole.first_bytes(40),
    whole.replace("make_bed", "make_tea").replace(`"days_played":2`, `"days_played":3`),
    whole.replace(`"days_played":2`, `"days_played":1`),
    `{"days_played":-1}`,
    whole.replace("january", "smarch"),
    whole.replace(`"january"`, "13"),
    whole.replace(`"january"`, "null"),
  )

  tab = open_save(text)
  tab.press("ctrl+z")
  expect tab.count(css(".damaged")) == 1 and tab.stored(:local, "reign") == text
  presses: List<Text> = each(["Refuse to nap!"], ["Start over", "Abdicate", css("#fuss")])
  for target in presses { tab.click(target) }
  expect tab.count(css(".damaged")) == 0
}

test "repealing a decree that a damaged save still has is playing on" with test_tabs {
  text = json.encode(early_month).replace("make_bed", "make_tea")
  tab = open_save(text)
  expect tab.count(css(".damaged")) == 1 and tab.stored(:local, "reign") == text
  tab.press("ctrl+z")
  expect tab.count(css(".damaged")) == 0
  expect tab.stored(:local, "reign") == json.encode(Save { days_played: 2 })
}

test "a sound save is never called damaged, in either tab, saved or not" with test_tabs {
  first = open_tab("/")
  second = open_tab("/")
  first.set_storage_full(each(false, true))
  always(
    () => first.count(css(".damaged")) + second.count(css(".damaged")) == 0,
    () => {
      first.click(css("#fuss"))
      play_days(first, 1)
      second.click(css("#fuss"))
      second.click("Repeal")
    },
  )
}

test "the game goes on when nothing can be saved" with test_tabs {
  tab = open_tab("/")
  tab.set_storage_full(true)
  play_days(tab, 2)
  expect read(tab, "#day, #cookies") == "3 of 30 | 110"

  // Once there's room again, the next save has the days that were missed.
  expect tab.is_visible("Your changes couldn't be saved on this device.")
  tab.set_storage_full(false)
  tab.click(css("#fuss"))
  tab.reload()
  expect read(tab, "#day, #cookies") == "3 of 30 | 80"
}
