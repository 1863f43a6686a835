// The day, the cookie jar and the hour of the nap.
import icons { Icon }
import ./game { days_in_month, supper }
import ./reign
import ./words { clock_face }

pub view StatusBar() {
  <div class="status-bar">
    <dl>
      <div>
        <dt>"Day"</dt><dd id="day">"{reign.game.day()}" <small>" of {days_in_month}"</small></dd>
      </div>
      <div>
        <dt>"Cookies"</dt><dd id="cookies"><Icon name={icons.cookie}/>"{reign.game.cookies}"</dd>
      </div>
      <div><dt>"Nap at"</dt><dd id="nap">{clock_face(reign.schedule.end)}</dd></div>
    </dl>
    <progress aria-label="The way to supper" max={supper} value={reign.schedule.end}></progress>
    <dl><div><dt>"Supper"</dt><dd>{clock_face(supper)}</dd></div></dl>
    <div class="buttons">
      <button class="repeal" disabled={not reign.game.can_repeal()} on.click={reign.repeal()}>
        <Icon name={icons.undo_2}/>"Repeal"
      </button>
    </div>
  </div>
}
