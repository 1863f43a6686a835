// Months as players already have them saved. A save is replayed through the rules, so a change to
// its form, a price, a chore or Nanny's choice would change those months, and fails here.
// Each .txt was worked out apart from this program. Don't rewrite one to match a change.
import json
import test_tabs
import ./balance { winning_game }
import ./books { Entry, Statute }
import ./chores { Chore }
import ./decrees { Decree, Tape }
import ./game { Game }
import ./helpers { open_save, read }
import ./months { Month }
import ./sample_saves { last_morning, won_month }
import ./saving { Save, save }
import ./time_to_spare { time_to_spare }

const first_chores: Str = embed "golden/chores.txt"
const won_month_story: Str = embed "golden/won_month.txt"
const last_morning_story: Str = embed "golden/last_morning.txt"
const year: Str = embed "golden/year.txt"

fn story(game: Game) -> List<Text> {
  var lines = List<Text>()
  for day in 1..=game.day() {
    for statute in game.statutes {
      if statute.day == day { lines.push("day {day}: {describe_statute(statute)}") }
    }

    if game.diary.get(day - 1) is some(entry) { lines.push("day {day}: {describe_entry(entry)}") }
  }

  lines + ["the jar has {game.cookies} cookies"]
}

fn describe_statute(statute: Statute) -> Text {
  decree = match statute.decree {
    :fuss(chore) => "fuss over {chore.name}"
    :office(wing) => "office in the {wing.name}"
    :red_tape(tape) => "{tape.chore.name} waits for {tape.need.name}"
  }

  "{decree}, for {statute.price} cookies, gains {statute.delay} s"
}

fn describe_entry(entry: Entry) -> Text {
  afternoon = "the chores take {entry.end} s"
  move = entry.move else return afternoon
  "{afternoon}, and Nanny saves {entry.saved} s from {move.from.name} to {move.to.name}"
}

test "an old save loads as the month that was played, and is saved again as January's" {
  (text, expected) = each((won_month, won_month_story), (last_morning, last_morning_story))
  game = json.decode<Save>(text).load()
  expect story(game).join("\n") == expected.trim()
  with_month = text.replace(`"days_played"`, `"month":"january","days_played"`)
  expect json.encode(save(game)) == with_month.replace("\n", "").replace(" ", "")
}

fn summary(game: Game) -> Text {
  var lines: List<Text> = [
    "{game.month.name}: won on day {game.day()} with {game.statutes.size} decrees, and {game.cookies} cookies left",
    "  afternoons: " + game.diary.map(entry => "{entry.end}").join(" "),
  ]

  for i, entry in game.diary {
    cut = entry.cut else continue
    lines.push(
      "  day {i + 1}: the Queen saves {cut.saved} s, since {cut.tape.chore.name} no longer waits for {cut.tape.need.name}"
    )
  }

  lines.join("\n")
}

// January's is won_month.
test "every other month can be won, by just the afternoons and cuts that it was released with" {
  set_time_limit(5m)
  month = Month.all[each(1..12)]
  game = winning_game(month)
  expect game.is_won() and summary(game) == year.trim().split_text("\n\n").list()[Int(month) - 1]
  expect json.decode<Save>(json.encode(save(game))).load() == game
}

// Two months don't lean on every chore or price, but somebody's month may.
test "every save is replayed from the same chores" {
  palace = Game(:january).palace
  lines = Chore.all.map(chore => {
    job = palace.job(chore)
    spare = time_to_spare(palace)[Int(chore)]
    needs = palace.needs(chore).map(need => need.name).join(", ")
    "{chore.name} ({chore.wing.name}): {job.work} min, crew of {job.crew}, {spare} s to spare, after [{needs}]"
  })

  expect lines.join("\n") == first_chores.trim()
}

// These are on the first day, whose grudge is against the bedroom.
fn prices(decree: Decree, count: Int) -> List<Int> {
  List.filled_by(count, level => Int(decree.price(level, 1)))
}

test "every save is replayed at the same prices" {
  expect prices(:fuss(:wake_cow), 3) == [30, 60, 150]
  expect prices(:fuss(:make_bed), 3) == [15, 30, 75]
  expect prices(:office(:bedroom), 3) == [60, 120, 180]
  expect prices(:red_tape(Tape { chore: :make_bed, need: :light_lamp }), 9)
    == [80, 200, 360, 560, 800, 1080, 1400, 1760, 2160]
}

test "the page opens an old save on its last morning, with two decrees to repeal" with test_tabs {
  tab = open_save(last_morning)
  expect read(tab, "#day, #cookies, #nap") == "30 of 30 | 471 | 3:02"
  tab.click("Repeal")
  tab.click("Repeal")
  expect read(tab, "#day, #cookies, #nap") == "30 of 30 | 621 | 2:50" and tab.is_disabled("Repeal")
}

test "the page opens a month that was won at its ending" with test_tabs {
  tab = open_save(won_month)
  expect read(tab, "#day, #cookies, .ending h2") == "18 of 30 | 301 | Supper is served!"
}
