import ./sample_saves { goose_decree, stove_tantrum, taped_february }

type Step = enact(Decree) | repeal | play_day

test "a game loads as it was saved" (month: Month, steps: [Step; 10]) {
  var game = Game(month)
  for step in steps {
    match step {
      :enact(decree) => game.enact(decree) catch _ { continue }
      :repeal => game.repeal()
      :play_day => game.play_day()
    }
  }

  expect json.decode<Save>(json.encode(save(game))).load() == game
}

// The King saves up for each wish in turn, so these months reach offices and red tape.
test "a long month loads as it was saved, with what's still to be repealed" (
  month: Month,
  wishes: [(Decree, Bool); 16],
) {
  set_time_limit(2m)
  var game = Game(month)
  for (decree, has_second_thoughts) in wishes {
    while not game.is_over() and decree.price(game.level(decree), game.day()) > game.cookies {
      game.play_day()
    }

    game.enact(decree) catch _ { continue }
    if has_second_thoughts and game.day() % 3 == 0 { game.repeal() }
  }

  expect json.decode<Save>(json.encode(save(game))).load() == game
}

test "a forged save gets no circle, no free decree and no extra days" {
  circle = SavedDecree { day: 9, decree: :red_tape(:wake_cow, :milk_cow) }
  too_dear = SavedDecree { day: 1, decree: :office(:kitchen) }
  game = Save { days_played: 999, decrees: [circle, too_dear] }.load()
  expect game.statutes.is_empty() and game.diary.size == 30
}

// These steps are few, so that they often meet.
const tapes = [
  Tape { chore: :light_stove, need: :draw_curtains },
  Tape { chore: :draw_curtains, need: :light_stove },
  Tape { chore: :gather_down, need: :sing_lullaby },
]

type TapeIndex = Int where 0 <= it < 3
type LateStep = fuss | buy(TapeIndex) | howl(TapeIndex) | repeal | play_day

test "a game with a tantrum loads as it was saved" (steps: [LateStep; 8]) {
  set_time_limit(2m)
  var game = json.decode<Save>(taped_february(9)).load()
  for step in steps {
    match step {
      :fuss => game.enact(:fuss(:light_stove)) catch _ { continue }
      :buy(i) => game.enact(:red_tape(tapes[i])) catch _ { continue }
      :howl(i) => game.throw_tantrum(tapes[i]) catch _ { continue }
      :repeal => game.repeal()
      :play_day => game.play_day()
    }
  }

  expect json.decode<Save>(json.encode(save(game))).load() == game
}

// Players have saves in this form, so it mustn't change.
test "a tantrum's turn is saved, since a tape that's bought after it costs more" {
  (turn, cookies) = each((2, 304 - 80), (1, 304 - 200))
  text = taped_february(9, later_decrees: [goose_decree], tantrum: stove_tantrum(10, turn))
  game = json.decode<Save>(text).load()
  expect game.cookies == cookies and json.encode(save(game)) == text
}

test "a tape is read only as a pair of chores" {
  (tape, count) = each(
    (`["light_stove","draw_curtains"]`, 1),
    (`["light_stove","draw_curtains","make_bed"]`, 0),
    (`[["light_stove","draw_curtains"]]`, 0),
    (`{"chore":"light_stove","need":"draw_curtains"}`, 0),
    (`"light_stove"`, 0),
    (`null`, 0),
  )

  saved = read_save(`{"decrees":[{"day":2,"decree":{"red_tape":` + tape + `}}]}`)
  expect saved?.decrees.size == count and saved?.is_partial == (count == 0)
}
