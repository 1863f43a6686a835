// What takes the desk's place during the afternoon and the night, and the forecasts beneath it.
import ./books { Entry }
import ./chores { Chore }
import ./formatting { clock_face, cookie_count, describe_tape, quoted, time_span }
import ./nanny { Reassignment }
import ./queen { next_visit }
import ./reign

pub view Forecast() {
  live tonight = reign.game.forecast()

  if next_visit(reign.game.month, reign.game.day()) is some(day) {
    <QueensForecast day={day} is_too_late={reign.game.would_end_with(@tonight)}/>
  }
  <p class="forecast">
    if reign.game.would_end_with(@tonight) {
      "This afternoon is the last. Nanny can do no more."
    } else if @tonight.move is some(move) {
      if @tonight.cut is none { "Tonight " } else { "After that cut, " }
      "Nanny will save " <b>{time_span(@tonight.saved)}</b> " by moving {describe(move)}."
    } else {
      <b>"Nanny is stumped."</b> " No single move would save her any time tonight."
    }
  </p>
}

view QueensForecast(day: Int, is_too_late: Bool) {
  live threat = reign.game.threatened_cut()

  <p class="threat">
    if is_too_late {
      "The Queen is due on the night of day {day}, but supper will come first."
    } else {
      <b>
        if day == reign.game.day() {
          "The Queen comes tonight."
        } else {
          "The Queen comes on day {day}."
        }
      </b>
      " As things stand, she would "
      if @threat is some(cut) {
        "save " <b>{time_span(cut.saved)}</b> " by cutting {describe_tape(cut.tape)}."
      } else {
        "cut nothing."
      }
    }
  </p>
}

pub view AfternoonReport() {
  live under_way = Chore.all.filter(chore => reign.schedule.is_under_way(chore, reign.now))
  live done = Chore.all.count(chore => reign.schedule.finish(chore) <= reign.now)

  <div class="report">
    <h2>"{clock_face(reign.now)}, and still awake"</h2>
    <p class="earned">"+{cookie_count(reign.now / 60)}"</p>
    <p>"{@done} of {Chore.all.size} chores done. Under way:"</p>
    <ul>
      for chore in @under_way { <li data-wing={chore.wing.name}>{chore.title}</li> }
    </ul>
  </div>
}

pub view NightReport(entry: Entry) {
  live last = Chore.all.filter(chore => reign.schedule.finish(chore) == entry.end)

  <div class="report">
    <h2>"Asleep at {clock_face(entry.end)}"</h2>
    <p class="earned">"+{cookie_count(entry.earnings())}"</p>
    <p>"The whole palace was waiting on {@last.map(quoted).join(" and ")}."</p>
    if reign.is_queen_here {
      <p class="snip">
        if entry.cut is some(cut) {
          "Snip! The Queen cuts {describe_tape(cut.tape)}. That saves her "
          <b>{time_span(cut.saved)}</b> "."
        } else {
          "The Queen comes with her scissors, but no cut would save her a second, so she cuts nothing."
        }
      </p>
    }
    <p class="overnight">
      if entry.move is some(move) {
        "By candlelight, Nanny moves {describe(move)}. That saves her "
        <b>{time_span(entry.saved)}</b> "."
      } else {
        "Nanny paces all night, but finds no move that would save her a second."
      }
    </p>
  </div>
}

// A screen reader hears how each day opens and closes, but not the ticking of its afternoon.
pub view Announcer() {
  <p class="sr-only" id="announcer" role="status">
    if reign.phase != :afternoon {
      "Day {reign.game.day()}. The chores end at {clock_face(reign.schedule.end)}. "
      "The jar has {cookie_count(reign.cookies)}."
    }
  </p>
}

fn describe(move: Reassignment) -> Text {
  "a servant from {quoted(move.from)} to {quoted(move.to)}"
}
