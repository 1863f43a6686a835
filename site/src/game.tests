import ./nanny { Reassignment }
import ./words { clock_face }

fn after_idle_days(days: Int, month: Month = :january) -> Game {
  var game = Game(month)
  for _ in 0..days { game.play_day() }
  game
}

test "half a minute earns nothing" {
  game = after_idle_days(1)
  expect (game.diary[0].end, game.cookies, game.day()) == (31 * 60 + 30, 50 + 31, 2)
}

test "a fuss delays the nap only if it's on the longest chain" {
  var game = Game(:january)
  game.enact(:fuss(:muster_ducks))
  game.repeal()
  game.enact(:fuss(:inspect_pillows))
  game.enact(:fuss(:fetch_honey))
  expect game.statutes.map(statute => statute.delay) == [360, 0]
  expect game.cookies == 50 - 15 - 30
}

test "each refusal gives its reason" {
  var game = Game(:january)
  expect game.enact(:office(:kitchen)) fails Refusal.too_dear(10)
  expect game.enact(:red_tape(:wake_cow, :milk_cow)) fails Refusal.circular([:wake_cow, :milk_cow])
  expect game.enact(:red_tape(:wake_cow, :wake_cow)) fails Refusal.circular([:wake_cow])
  expect game.enact(:red_tape(:taste_milk, :wake_cow)) fails Refusal.already_waits

  game = after_idle_days(12)
  for _ in 0..3 { game.enact(:fuss(:wake_cow)) }
  expect game.enact(:fuss(:wake_cow)) fails Refusal.no_more_room
}

test "a king who decrees nothing loses on the thirtieth day" {
  var game = after_idle_days(29)
  expect not game.is_over()
  game.play_day()
  expect game.is_over() and not game.is_won() and game.day() == 30
  expect game.enact(:fuss(:wake_cow)) fails Refusal.month_over
}

// The kitchen's chain takes 12 minutes here, once the cow is awake. Only a test can set a job so.
fn with_sleepy_cow(minutes: u16) -> Game {
  var game = Game(:january)
  game.palace.jobs[Int(Chore.wake_cow)].work = minutes
  game.palace.jobs[Int(Chore.milk_cow)].work = 2
  game.play_day()
  game
}

test "six o'clock exactly is a win, and a minute before isn't" {
  expect with_sleepy_cow(288).diary == [Entry { end: 18_000 }] and with_sleepy_cow(288).is_won()
  expect not with_sleepy_cow(287).is_over()
}

test "yesterday's decrees can't be repealed" {
  var game = Game(:january)
  game.enact(:fuss(:make_bed))
  game.play_day()
  before = game
  game.repeal()
  expect game == before
}

const rich_game = Game {
  month: :january,
  palace: Palace(:january),
  cookies: 50 + 20 * 250,
  diary: List.filled(20, Entry { end: 250 * 60 }),
}

test "repealing today's decrees brings back the morning" (wishes: List<Decree>) {
  var game = rich_game
  for decree in wishes {
    game.enact(decree) catch _ { continue }
  }

  expect game.statutes.all(statute => statute.delay >= 0)
  while game.can_repeal() { game.repeal() }
  expect game == rich_game
}

fn figures(game: Game) -> Text {
  "day {game.day()}, {game.cookies} cookies, nap at {clock_face(Schedule(game.palace).end)}"
}

fn next_tape_price(game: Game) -> Int {
  sample = Decree.red_tape(:wake_cow, :wake_cow)
  sample.price(game.level(sample), game.day())
}

const stove_tape = Tape { chore: :light_stove, need: :draw_curtains }

// The stove is taped to the curtains on day 2, and it's now the morning of day 5.
fn with_taped_stove(month: Month) -> Game {
  var game = after_idle_days(1, month: month)
  game.enact(:red_tape(:light_stove, :draw_curtains))
  for _ in 2..5 { game.play_day() }
  game
}

test "the Queen cuts after the afternoon is paid, and Nanny moves in the palace as cut" {
  var game = with_taped_stove(:february)
  expect figures(game) == "day 5, 157 cookies, nap at 1:46"
  expect game.diary.all(entry => entry.cut is none)
  tonight = game.forecast()
  expect tonight.cut == Cut { tape: stove_tape, saved: 19 * 60 }
  expect tonight.move == Reassignment { from: :light_stove, to: :evict_monsters }
  expect tonight.saved == 90
  game.play_day()
  expect figures(game) == "day 6, 203 cookies, nap at 1:26" and game.diary.last() == tonight
}

test "a cut tape can't be tied again, and is otherwise gone" {
  var game = with_taped_stove(:february)
  game.play_day()
  expect game.enact(:red_tape(:light_stove, :draw_curtains)) fails Refusal.cut_by_queen
  game.enact(:red_tape(:light_stove, :evict_monsters))
  expect figures(game) == "day 6, 123 cookies, nap at 1:45"
  game.repeal()
  game.enact(:red_tape(:draw_curtains, :light_stove))
  expect game.cookies == 123

  // The cut tape would now be a circle too, and too dear.
  expect game.enact(:red_tape(:light_stove, :draw_curtains)) fails Refusal.cut_by_queen
}

test "of two cuts that save the same, she cuts the older tape" {
  peacocks = Tape { chore: :hush_peacocks, need: :evict_monsters }
  cow = Tape { chore: :wake_cow, need: :sing_lullaby }
  (tapes, nap) = each(([peacocks, cow], "1:44"), ([cow, peacocks], "1:42"))
  var game = after_idle_days(9, month: :february)
  expect game.cookies == 287
  for tape in tapes { game.enact(:red_tape(tape.chore, tape.need)) }
  expect figures(game) == "day 10, 7 cookies, nap at 2:08"
  game.play_day()
  expect game.diary[9].cut == Cut { tape: tapes[0], saved: 21 * 60 + 30 }
  expect figures(game) == "day 11, 75 cookies, nap at {nap}" and next_tape_price(game) == 200
}

test "a cut saves little if another tape backs it up" {
  var game = after_idle_days(9, month: :february)
  game.enact(:red_tape(:hush_peacocks, :draw_curtains))
  game.enact(:red_tape(:light_stove, :draw_curtains))
  expect figures(game) == "day 10, 7 cookies, nap at 1:50"
  game.play_day()
  expect game.diary[9].cut == Cut { tape: stove_tape, saved: 15 } and game.diary[9].saved == 4 * 60
  expect figures(game) == "day 11, 57 cookies, nap at 1:46"
}

test "she leaves a tape that gains nothing" {
  var game = after_idle_days(4, month: :february)
  expect game.cookies == 162
  game.enact(:red_tape(:light_lamp, :wake_cow))
  game.play_day()
  expect game.diary[4].cut is none and next_tape_price(game) == 200
  expect figures(game) == "day 6, 107 cookies, nap at 1:25"
}

test "she doesn't come in January" {
  var game = with_taped_stove(:january)
  game.play_day()
  expect figures(game) == "day 6, 202 cookies, nap at 1:45" and game.tapes() == [stove_tape]
}

test "she doesn't come after an afternoon that wins the month" {
  var game = with_taped_stove(:february)
  game.palace.jobs[Int(Chore.light_stove)].paperwork = 300
  expect game.threatened_cut() is not none
  game.play_day()
  expect game.is_won() and game.diary[4].cut is none and game.tapes() == [stove_tape]
}
