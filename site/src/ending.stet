// How the month turned out, and the name that history gives the King for it.
import ./chronicle { MonthChart, MonthTotals }
import ./formatting { clock_face }
import ./game { Game }
import ./reign

pub view Ending() {
  <div class="ending">
    if reign.game.is_won() {
      <h2>"Supper is served!"</h2>
      <p>
        "On day {reign.game.day()}, the chores ran until {clock_face(reign.schedule.end)} and there was no nap at all."
      </p>
    } else {
      <h2>"Nanny wins the month"</h2>
      <p>"The King napped every day, and never later than {clock_face(latest_nap(reign.game))}."</p>
    }
    <p>"History will call him " <b>{epithet(reign.game)}</b> "."</p>
    <MonthChart/>
    <MonthTotals/>
    if reign.records.earliest(reign.game.month) is some(day) {
      <small>"Your earliest supper in {reign.game.month.title} was on day {day}."</small>
    }
  </div>
}

fn latest_nap(game: Game) -> Int { game.diary.map(entry => entry.end).max() else 0 }

fn epithet(game: Game) -> Str {
  epithet_for(game.is_won(), game.day(), latest_nap(game) / 3600)
}

table epithet_for(is_won: Bool, day: Int, hours_awake: Int) -> Str {
  true  | 0..=18  | _     => "Otto the Sleepless"
  true  | 19..=24 | _     => "Otto the Unyawning"
  true  | _       | _     => "Otto the Stubborn"
  false | _       | 0..=1 => "Otto the Well Rested"
  false | _       | 2..=3 => "Otto the Fidgety"
  false | _       | _     => "Otto the Very Nearly"
}
