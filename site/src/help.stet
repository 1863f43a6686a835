// How to play, and the buttons in the corner that open it and that start over.
import icons { Icon }
import widgets/dialog
import ./chores { chore_count, largest_crew }
import ./formatting { clock_face }
import ./game { days_in_month, supper }
import ./new_month
import ./queen { days_between_visits, last_visit }

var is_open = false

pub fn open() { @is_open = true }

pub view Help(keys: view()) {
  <div class="corner">
    <button class="small" aria-label="How to play" on.click={open()}>
      <Icon name={icons.scroll_text}/><span class="wide-only">"How to play"</span>
    </button>
    <button class="small" aria-label="Start over" data-tip="Start over" on.click={new_month.ask()}>
      <Icon name={icons.rotate_ccw}/>
    </button>
  </div>
  if @is_open {
    <dialog.Dialog aria-label="How to play" on.close={@is_open = false}>
      <h2 tabindex="-1" autofocus>"How to stay up"</h2>
      <Rules/>
      <details><summary>"Keys"</summary>keys()</details>
      <button class="primary" on.click={@is_open = false}>"We understand"</button>
    </dialog.Dialog>
  }
}

view Rules() {
  <p>
    "Lunch ends at {clock_face(0)}, and the nap begins when all {chore_count} chores are done. "
    "You have {days_in_month} days to make them last until supper, at {clock_face(supper)}. "
    "Every whole minute awake earns a cookie, and cookies buy decrees that last all month."
  </p>
  <ul>
    <li><b>"The gold chain"</b> " sets the hour. Other chores have time to spare."</li>
    <li><b>"A fuss"</b> " adds work to one chore. Each day, one wing's are half price."</li>
    <li><b>"An office"</b> " adds paperwork to a whole wing. Servants can't hurry it."</li>
    <li><b>"Red tape"</b> " makes one chore wait for another. Circles are refused."</li>
    <li>
      <b>"Nanny"</b> " moves one servant each night, wherever that saves the most time. "
      "A chore always has from 1 to {largest_crew}."
    </li>
    <li><b>"Repeal"</b> " refunds a decree, until that day's afternoon begins."</li>
    <li>
      <b>"The months"</b>
      " each deal the work and the servants to different chores, and each keeps "
      "its own earliest supper. Choose one when you start over."
    </li>
    <li>
      <b>"The Queen"</b>
      " comes in every month but January, every {days_between_visits} nights until "
      "day {last_visit}. Before Nanny moves, she cuts the one red tape whose loss saves the most time, "
      "or the oldest of equals. There's no refund, and that tape can't be bought again that month. "
      "Each morning, you're told what she would cut."
    </li>
    <li>
      <b>"A tantrum"</b>
      " puts back one tape that she has cut, unless it would now close a circle. It's free, and the "
      "King has one a month, on any morning. Repeal takes it back that same morning. If she cuts that "
      "tape again, it's gone for the month."
    </li>
  </ul>
}
