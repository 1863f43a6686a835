fn after_idle_days(days: Int) -> Game {
  var game = Game(:january)
  for _ in 0..days { game.play_day() }
  game
}

test "half a minute earns nothing" {
  game = after_idle_days(1)
  expect (game.diary[0].end, game.cookies, game.day()) == (31 * 60 + 30, 50 + 31, 2)
}

test "a fuss delays the nap only if it's on the longest chain" {
  var game = Game(:january)
  game.enact(:fuss(:muster_ducks))
  game.repeal()
  game.enact(:fuss(:inspect_pillows))
  game.enact(:fuss(:fetch_honey))
  expect game.statutes.map(statute => statute.delay) == [360, 0]
  expect game.cookies == 50 - 15 - 30
}

test "each refusal gives its reason" {
  var game = Game(:january)
  expect game.enact(:office(:kitchen)) fails Refusal.too_dear(10)
  expect game.enact(:red_tape(:wake_cow, :milk_cow)) fails Refusal.circular([:wake_cow, :milk_cow])
  expect game.enact(:red_tape(:wake_cow, :wake_cow)) fails Refusal.circular([:wake_cow])
  expect game.enact(:red_tape(:taste_milk, :wake_cow)) fails Refusal.already_waits

  game = after_idle_days(12)
  for _ in 0..3 { game.enact(:fuss(:wake_cow)) }
  expect game.enact(:fuss(:wake_cow)) fails Refusal.no_more_room
}

test "a king who decrees nothing loses on the thirtieth day" {
  var game = after_idle_days(29)
  expect not game.is_over()
  game.play_day()
  expect game.is_over() and not game.is_won() and game.day() == 30
  expect game.enact(:fuss(:wake_cow)) fails Refusal.month_over
}

// The kitchen's chain takes 12 minutes here, once the cow is awake. Only a test can set a job so.
fn with_sleepy_cow(minutes: u16) -> Game {
  var game = Game(:january)
  game.palace.jobs[Int(Chore.wake_cow)].work = minutes
  game.palace.jobs[Int(Chore.milk_cow)].work = 2
  game.play_day()
  game
}

test "six o'clock exactly is a win, and a minute before isn't" {
  expect with_sleepy_cow(288).diary == [Entry { end: 18_000 }] and with_sleepy_cow(288).is_won()
  expect not with_sleepy_cow(287).is_over()
}

test "yesterday's decrees can't be repealed" {
  var game = Game(:january)
  game.enact(:fuss(:make_bed))
  game.play_day()
  before = game
  game.repeal()
  expect game == before
}

const rich_game = Game {
  month: :january,
  palace: Palace(:january),
  cookies: 50 + 20 * 250,
  diary: List.filled(20, Entry { end: 250 * 60 }),
}

test "repealing today's decrees brings back the morning" (wishes: List<Decree>) {
  var game = rich_game
  for decree in wishes {
    game.enact(decree) catch _ { continue }
  }

  expect game.statutes.all(statute => statute.delay >= 0)
  while game.can_repeal() { game.repeal() }
  expect game == rich_game
}
