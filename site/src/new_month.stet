// The one way to a new month, which erases the old one.
import widgets/dialog
import ./drafting
import ./months { Month }
import ./reign

type Answer = awaited | yes | no

var answer = Answer.no
var choice = Month.january

pub action ask() {
  skip if running

  if await choose() is some(month) {
    drafting.put_down()
    reign.start_over(month)
  }
}

// Shows the question, and returns none if the player declines.
fn choose() -> Month? {
  claim result == if @answer == :yes { some(@choice) } else { none }

  @choice = reign.suggested_month
  @answer = :awaited
  await until @answer != :awaited
  if @answer == :yes { @choice } else { none }
}

pub view NewMonthQuestion() {
  if @answer == :awaited {
    <dialog.AlertDialog aria-label="Start a new month?" on.close={@answer = :no}>
      <h2>"Start a new month?"</h2>
      <p>"This month's decrees and cookies will be lost."</p>
      <fieldset class="calendar">
        <legend>"Choose a month. Each shows your earliest supper."</legend>
        for month in Month.all { <MonthChoice month={month}/> }
      </fieldset>
      <div class="answers">
        // The focus starts here, so that a second Enter erases nothing.
        <button autofocus on.click={@answer = :no}>"Cancel"</button>
        <button class="primary danger" on.click={@answer = :yes}>
          if reign.phase == :ended { "Start afresh" } else { "Abdicate" }
        </button>
      </div>
    </dialog.AlertDialog>
  }
}

view MonthChoice(month: Month) {
  <label>
    <input
      type="radio"
      name="month"
      value={month.name}
      checked={@choice == month}
      on.change={@choice = month}
    />
    <b>{month.title}</b>
    if reign.records.earliest(month) is some(day) {
      <small class="record">"Supper on day {day}"</small>
    } else {
      <small>"No supper yet"</small>
    }
  </label>
}
