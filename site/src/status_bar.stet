// The date, the cookie jar and the hour of the nap.
import icons { Icon }
import ./drafting
import ./formatting { clock_face }
import ./game { days_in_month, supper }
import ./new_month
import ./red_tape { TapePrompt }
import ./reign

pub view StatusBar() {
  <div class="status-bar" class.prompting={drafting.is_holding_tape}>
    <dl>
      <div>
        <dt id="month">{reign.game.month.title}</dt>
        <dd id="day">"{reign.game.day()}" <small>" of {days_in_month}"</small></dd>
      </div>
      <div>
        <dt>"Cookies"</dt><dd id="cookies"><Icon name={icons.cookie}/>"{reign.cookies}"</dd>
      </div>
      <div>
        <dt>
          {if reign.game.is_won() { "Chores done" } else { "Nap at" }}
        </dt>
        <dd id="nap">{clock_face(reign.schedule.end)}</dd>
      </div>
    </dl>
    <progress aria-label="The way to supper" max={supper} value={reign.schedule.end}></progress>
    <dl class="supper"><div><dt>"Supper"</dt><dd>{clock_face(supper)}</dd></div></dl>
    if drafting.is_holding_tape { <TapePrompt/> }
    <div class="buttons">
      <button class="repeal" disabled={not reign.can_repeal} on.click={reign.repeal()}>
        <Icon name={icons.undo_2}/>"Repeal"
      </button>
      <AdvanceButton/>
    </div>
  </div>
}

// One button leads through the whole day, so that it keeps the focus.
view AdvanceButton() {
  <button
    id="advance"
    on.click={advance(event)}
    on.keydown.enter={if event.repeat { event.prevent_default() }}
  >
    {advance_label(reign.phase)}
  </button>
}

table advance_label(phase: reign.Phase) -> Str {
  :morning   => "Refuse to nap!"
  :afternoon => "Skip ahead"
  :night     => "Wake up"
  :ended     => "Begin a new month"
}

fn advance(click: PointerEvent) {
  match reign.phase {
    :afternoon => reign.end_afternoon()
    :night => reign.show_latest()
    // The second half of a double click mustn't do anything that can't be undone.
    _ if click.click_count > 1 => {}
    :morning => {
      reign.begin_afternoon()
      Window.scroll_to("palace")
    }
    :ended => new_month.ask()
  }
}
