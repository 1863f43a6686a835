import ./formatting { clock_face }
import ./nanny { Reassignment }

fn after_idle_days(days: Int, month: Month = :january) -> Game {
  var game = Game(month)
  for _ in 0..days { game.play_day() }
  game
}

test "half a minute earns nothing" {
  game = after_idle_days(1)
  expect (game.diary[0].end, game.cookies, game.day()) == (31 * 60 + 30, 50 + 31, 2)
}

test "a fuss delays the nap only if it's on the longest chain" {
  var game = Game(:january)
  game.enact(:fuss(:muster_ducks))
  game.repeal()
  game.enact(:fuss(:inspect_pillows))
  game.enact(:fuss(:fetch_honey))
  expect game.statutes.map(statute => statute.delay) == [360, 0]
  expect game.cookies == 50 - 15 - 30
}

test "each refusal gives its reason" {
  var game = Game(:january)
  expect game.enact(:office(:kitchen)) fails Refusal.too_dear(10)
  expect game.enact(:red_tape(Tape { chore: :wake_cow, need: :milk_cow })) fails Refusal.circular([
    :wake_cow, :milk_cow,
  ])
  expect game.enact(:red_tape(Tape { chore: :wake_cow, need: :wake_cow })) fails Refusal.circular([
    :wake_cow,
  ])
  expect game.enact(:red_tape(Tape {
    chore: :taste_milk,
    need: :wake_cow,
  })) fails Refusal.already_waits

  game = after_idle_days(12)
  for _ in 0..3 { game.enact(:fuss(:wake_cow)) }
  expect game.enact(:fuss(:wake_cow)) fails Refusal.no_more_room
}

test "a king who decrees nothing loses on the thirtieth day" {
  var game = after_idle_days(29)
  expect not game.is_over()
  game.play_day()
  expect game.is_over() and not game.is_won() and game.day() == 30
  expect game.enact(:fuss(:wake_cow)) fails Refusal.month_over
}

// The kitchen's chain takes 12 minutes here, once the cow is awake. Only a test can set a job so.
fn with_sleepy_cow(minutes: u16) -> Game {
  var game = Game(:january)
  game.palace.jobs[Int(Chore.wake_cow)].work = minutes
  game.palace.jobs[Int(Chore.milk_cow)].work = 2
  game.play_day()
  game
}

test "six o'clock exactly is a win, and a minute before isn't" {
  expect with_sleepy_cow(288).diary == [Entry { end: 18_000 }] and with_sleepy_cow(288).is_won()
  expect not with_sleepy_cow(287).is_over()
}

test "yesterday's decrees can't be repealed" {
  var game = Game(:january)
  game.enact(:fuss(:make_bed))
  game.play_day()
  before = game
  game.repeal()
  expect game == before
}

const rich_game = Game {
  month: :january,
  palace: Palace(:january),
  cookies: 50 + 20 * 250,
  diary: List.filled(20, Entry { end: 250 * 60 }),
}

test "repealing today's decrees brings back the morning" (wishes: List<Decree>) {
  var game = rich_game
  for decree in wishes {
    game.enact(decree) catch _ { continue }
  }

  expect game.statutes.all(statute => statute.delay >= 0)
  while game.can_repeal() { game.repeal() }
  expect game == rich_game
}

fn describe(game: Game) -> Text {
  "day {game.day()}, {game.cookies} cookies, nap at {clock_face(Schedule(game.palace).end)}"
}

const stove_tape = Tape { chore: :light_stove, need: :draw_curtains }
const reversed_stove_tape = Tape { chore: :draw_curtains, need: :light_stove }
const monsters_tape = Tape { chore: :light_stove, need: :evict_monsters }

// The stove is taped to the curtains on day 2, and it's now the morning of day 5.
fn with_taped_stove(month: Month) -> Game {
  var game = after_idle_days(1, month: month)
  game.enact(:red_tape(stove_tape))
  for _ in 2..5 { game.play_day() }
  game
}

test "the Queen cuts after the afternoon is paid, and Nanny moves in the palace as cut" {
  var game = with_taped_stove(:february)
  expect describe(game) == "day 5, 157 cookies, nap at 1:46"
  expect game.diary.all(entry => entry.cut is none)
  tonight = game.forecast()
  expect tonight.cut == Cut { tape: stove_tape, saved: 19 * 60 }
  expect tonight.move == Reassignment { from: :light_stove, to: :evict_monsters }
  expect tonight.saved == 90
  game.play_day()
  expect describe(game) == "day 6, 203 cookies, nap at 1:26" and game.diary.last() == tonight
}

test "a cut tape can't be tied again, and is otherwise gone" {
  var game = with_taped_stove(:february)
  game.play_day()
  expect game.enact(:red_tape(stove_tape)) fails Refusal.cut_by_queen
  game.enact(:red_tape(monsters_tape))
  expect describe(game) == "day 6, 123 cookies, nap at 1:45"
  game.repeal()
  game.enact(:red_tape(reversed_stove_tape))
  expect game.cookies == 123

  // The cut tape would now be a circle too, and too dear.
  expect game.enact(:red_tape(stove_tape)) fails Refusal.cut_by_queen
}

test "of two cuts that save the same, she cuts the older tape" {
  peacocks = Tape { chore: :hush_peacocks, need: :evict_monsters }
  cow = Tape { chore: :wake_cow, need: :sing_lullaby }
  (tapes, nap) = each(([peacocks, cow], "1:44"), ([cow, peacocks], "1:42"))
  var game = after_idle_days(9, month: :february)
  expect game.cookies == 287
  for tape in tapes { game.enact(:red_tape(tape)) }
  expect describe(game) == "day 10, 7 cookies, nap at 2:08"
  game.play_day()
  expect game.diary[9].cut == Cut { tape: tapes[0], saved: 21 * 60 + 30 }
  expect describe(game) == "day 11, 75 cookies, nap at {nap}" and game.next_tape_price() == 200
}

test "a cut saves little if another tape backs it up" {
  var game = after_idle_days(9, month: :february)
  game.enact(:red_tape(Tape { chore: :hush_peacocks, need: :draw_curtains }))
  game.enact(:red_tape(stove_tape))
  expect describe(game) == "day 10, 7 cookies, nap at 1:50"
  game.play_day()
  expect game.diary[9].cut == Cut { tape: stove_tape, saved: 15 } and game.diary[9].saved == 4 * 60
  expect describe(game) == "day 11, 57 cookies, nap at 1:46"
}

test "she leaves a tape that gains nothing" {
  var game = after_idle_days(4, month: :february)
  expect game.cookies == 162
  game.enact(:red_tape(Tape { chore: :light_lamp, need: :wake_cow }))
  game.play_day()
  expect game.diary[4].cut is none and game.next_tape_price() == 200
  expect describe(game) == "day 6, 107 cookies, nap at 1:25"
}

test "she doesn't come in January" {
  var game = with_taped_stove(:january)
  game.play_day()
  expect describe(game) == "day 6, 202 cookies, nap at 1:45" and game.tapes() == [stove_tape]
}

test "she doesn't come after an afternoon that wins the month" {
  var game = with_taped_stove(:february)
  game.palace.jobs[Int(Chore.light_stove)].paperwork = 300
  expect game.threatened_cut() is not none
  game.play_day()
  expect game.is_won() and game.diary[4].cut is none and game.tapes() == [stove_tape]
}

// It's February, and the Queen cut the stove's tape on day 5.
fn with_cut_stove(day: Int) -> Game {
  var game = with_taped_stove(:february)
  for _ in 5..day { game.play_day() }
  game
}

test "a tantrum puts a cut tape back for nothing, and it counts toward the next one's price" {
  expect with_taped_stove(:february).preview_tantrum(stove_tape) fails TantrumRefusal.not_cut
  var game = with_cut_stove(6)
  expect game.throw_tantrum(monsters_tape) fails TantrumRefusal.not_cut
  game.throw_tantrum(stove_tape)
  expect describe(game) == "day 6, 203 cookies, nap at 1:49" and game.next_tape_price() == 200
  expect game.threatened_cut() == Cut { tape: stove_tape, saved: 23 * 60 }
  expect game.statutes == with_cut_stove(6).statutes
  expect game.enact(:red_tape(stove_tape)) fails Refusal.already_waits
  expect game.enact(:red_tape(reversed_stove_tape)) fails Refusal.circular(_)
}

test "a tantrum is repealed in its turn, between the day's decrees" {
  var game = with_cut_stove(6), earlier = List<Game>()
  for step in 0..3 {
    earlier.push(game)
    if step == 1 { game.throw_tantrum(stove_tape) } else { game.enact(:fuss(:light_stove)) }
  }

  for before in reverse earlier {
    game.repeal()
    expect game == before
  }

  expect not game.can_repeal()
}

test "a tantrum that's kept can't be repealed, and a second cut is for good" {
  var game = with_cut_stove(6)
  game.throw_tantrum(stove_tape)
  game.play_day()
  game.repeal()
  expect describe(game) == "day 7, 252 cookies, nap at 1:44" and not game.can_repeal()
  for _ in 7..10 { game.play_day() }
  expect describe(game) == "day 10, 378 cookies, nap at 1:39"
  game.play_day()
  expect game.diary[9].cut == Cut { tape: stove_tape, saved: 6 * 60 }
  expect describe(game) == "day 11, 417 cookies, nap at 1:29" and game.next_tape_price() == 80
  expect game.throw_tantrum(stove_tape) fails TantrumRefusal.used
  expect game.enact(:red_tape(stove_tape)) fails Refusal.cut_by_queen
}

test "a tape that's put back keeps its first age for the Queen's ties" {
  var game = with_cut_stove(10)
  expect game.cookies == 304
  game.enact(:red_tape(Tape { chore: :gather_down, need: :sing_lullaby }))
  game.throw_tantrum(stove_tape)
  expect describe(game) == "day 10, 224 cookies, nap at 2:12" and game.next_tape_price() == 360
  expect game.tapes().map(tape => queen.time_saved(game.palace, tape)) == [1410, 1410]
  game.play_day()
  expect game.diary[9].cut?.tape == stove_tape and game.tapes().size == 1
  expect describe(game) == "day 11, 296 cookies, nap at 1:46"
}

test "a tape that's put back has its old place among its chore's waits" {
  var game = with_cut_stove(6)
  game.enact(:red_tape(monsters_tape))
  game.throw_tantrum(stove_tape)
  expect game.palace.needs(:light_stove) == [:draw_curtains, :evict_monsters]
}

test "a tantrum that would close a circle is refused, and is still unused" {
  var game = with_cut_stove(6)
  game.enact(:red_tape(Tape { chore: :evict_monsters, need: :light_stove }))
  before = game
  expect game.throw_tantrum(stove_tape) fails TantrumRefusal.circular([
    :light_stove, :evict_monsters, :draw_curtains,
  ])
  expect game == before
  game.repeal()
  expect game.throw_tantrum(stove_tape) succeeds
}

test "a tape can be put back though its chore now waits for the other anyway" {
  var game = with_cut_stove(10)
  game.enact(:red_tape(Tape { chore: :light_stove, need: :find_sock }))
  game.enact(:red_tape(Tape { chore: :find_sock, need: :draw_curtains }))
  before = describe(game)
  game.throw_tantrum(stove_tape)
  expect describe(game) == before and game.tapes().size == 3
}

test "there's no tantrum in January, or once the month is over" {
  var january = with_taped_stove(:january)
  january.play_day()
  expect january.throw_tantrum(stove_tape) fails TantrumRefusal.not_cut
  expect with_cut_stove(30).preview_tantrum(stove_tape) succeeds
  expect with_cut_stove(31).preview_tantrum(stove_tape) fails TantrumRefusal.month_over
}
