// The state of the King's desk: the chore that he's looking at, and the decree that he's weighing.
import widgets/toasts
import ./chores { Chore }
import ./decrees { Decree }
import ./game { Refusal }
import ./offer { offer_for }
import ./reign
import ./words { cookie_count }

pub var selected = Chore.inspect_pillows
var weighed: Decree? = none

// The timeline shows this in outline.
pub live preview = if @weighed is some(decree) { offer_for(reign.game, decree) } else { none }

pub fn select(chore: Chore) {
  @selected = chore
  @weighed = none
}

pub fn put_down() { @weighed = none }

pub fn weigh(decree: Decree?) { @weighed = decree }

pub fn seal(decree: Decree) {
  @weighed = none
  reign.enact(decree) catch refusal { explain(refusal) }
}

fn explain(refusal: Refusal) {
  match refusal {
    :too_dear(shortfall) => toasts.show("The jar is {cookie_count(shortfall)} short.")
    :circular(_) => toasts.show("That would make the chores wait in a circle.")
    :already_waits => toasts.show("It already has to wait for that.")
    :no_more_room => toasts.show("There's no room for another of those.")
    :month_over => toasts.show("The month is over.")
  }
}
