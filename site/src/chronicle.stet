// The month so far: a chart of its naps, and the book of its decrees.
import ./books { Statute, days_of_cuts }
import ./decree_titles { decree_title }
import ./decrees { Tape }
import ./formatting { clock_face, cookie_count, time_span }
import ./game { days_in_month, supper }
import ./reign

const axis_x = 30
const base_y = 140
const column_width = 10
const hour = 3600

pub view MonthChart() {
  // The last afternoon can run on past supper.
  live top = max(supper, reign.diary.last()?.end else 0)

  fn height(seconds: Int) -> Int { seconds * 130 / @top }

  <svg class="month" viewBox="0 0 335 156" role="group" aria-label="The hour of each day's nap">
    for time in 0..=supper by hour {
      <path
        class="hour"
        class.supper={time == supper}
        d="M{axis_x} {base_y - height(time)} h{days_in_month * column_width}"
      />
      <text x="13" y={base_y - height(time) + 3}>{clock_face(time)}</text>
    }
    for day in 5..=days_in_month by 5 {
      <text x={axis_x + day * column_width - column_width / 2} y={base_y + 13}>"{day}"</text>
    }
    for i, entry in reign.diary key i {
      label = "Day {i + 1}: {clock_face(entry.end)}"
      <rect
        class.won={entry.end >= supper}
        x={axis_x + i * column_width + 1}
        y={base_y - height(entry.end)}
        width={column_width - 2}
        height={height(entry.end)}
        rx="2"
        tabindex="0"
        role="img"
        aria-label={label}
        data-tip={label}
      />
    }
  </svg>
}

pub view MonthTotals() {
  <dl class="totals">
    <div>
      <dt>"Cookies earned"</dt><dd>{reign.diary.sum(entry => entry.earnings()).with_commas()}</dd>
    </div>
    <div><dt>"Decrees sealed"</dt><dd>"{reign.game.statutes.size}"</dd></div>
    <div>
      <dt>"Nanny's moves"</dt><dd>"{reign.diary.count(entry => entry.move is not none)}"</dd>
    </div>
  </dl>
}

pub view StatuteBook() {
  if reign.game.statutes.is_empty() {
    <p class="blank">"The pages are blank. The King has decreed nothing."</p>
  } else {
    <ol class="statutes" reversed tabindex="0" aria-label="Decrees, newest first">
      for i, statute in reverse reign.game.statutes key i { <StatuteLine statute={statute}/> }
    </ol>
  }
}

view StatuteLine(statute: Statute) {
  live title = decree_title(statute.decree, statute.level)
  live is_struck = statute.tape() is some(tape) and reign.is_gone(tape)

  <li>
    <b>
      if @is_struck { <s>{@title}</s> } else { {@title} }
    </b>
    <small>
      "Day {statute.day} · {cookie_count(statute.price)} · "
      if statute.delay > 0 {
        "gained {time_span(statute.delay)}"
      } else {
        "gained nothing at the time"
      }
    </small>
    if statute.tape() is some(tape) { <TapeHistory tape={tape}/> }
  </li>
}

view TapeHistory(tape: Tape) {
  live cuts = days_of_cuts(reign.diary, tape)

  if @cuts.get(0) is some(day) { <small class="cut">"Cut by the Queen on day {day}"</small> }
  if reign.game.tantrum is some(thrown) and thrown.tape == tape {
    <small class="put-back">"Put back by a tantrum on day {thrown.day}"</small>
  }
  if @cuts.get(1) is some(day) { <small class="cut">"Cut again on day {day}"</small> }
}
