// The state of the King's desk: the chore that he's looking at, and the decree that he's weighing.
import widgets/toasts
import ./chores { Chore }
import ./decrees { Decree, Tape }
import ./formatting { cookie_count }
import ./game { Refusal }
import ./offer { offer_for }
import ./reign

pub table Leaf | title: Str {
  today        | "Today"
  statutes     | "Statute book"
  tantrum      | "Tantrum"
  month        | "The month"
}

pub type Attempt = tape | tantrum

// The chain runs from the chore that was to wait, to the one that it was to wait for.
pub data RefusedCircle { attempt: Attempt, chain: List<Chore> }

pub var leaf = Leaf.today
pub var selected = Chore.inspect_pillows
pub var is_holding_tape = false
pub var refused_circle: RefusedCircle? = none
var weighed: Decree? = none

// The timeline shows this in outline.
pub live preview = if @weighed is some(decree) { offer_for(reign.game, decree) } else { none }

// What's outlined is always a decree that the desk is offering for the selected chore.
tested claim if @preview is some(offer) {
  match offer.decree {
    :fuss(chore) => @leaf == :today and chore == @selected
    :office(wing) => @leaf == :today and wing == @selected.wing
    :red_tape(tape) => @is_holding_tape and tape.chore == @selected
  }
}

task clear_desk {
  restart on reign.phase

  put_down()
  @leaf = :today
}

pub fn turn_to(next: Leaf) {
  @leaf = next
  @weighed = none
}

pub fn weigh(decree: Decree?) { @weighed = decree }

pub fn point_at(chore: Chore) {
  if @is_holding_tape { weigh(:red_tape(Tape { chore: @selected, need: chore })) }
}

pub fn pick(chore: Chore) {
  turn_to(:today)
  if not @is_holding_tape {
    @selected = chore
  } else if chore == @selected {
    put_down()
  } else {
    seal(:red_tape(Tape { chore: @selected, need: chore }))
  }
}

pub fn toggle_tape() {
  if @is_holding_tape { put_down() } else { @is_holding_tape = true }
}

pub fn put_down() {
  @weighed = none
  @is_holding_tape = false
}

pub fn seal(decree: Decree) {
  _ = reign.enact(decree) catch refusal { explain(refusal) }

  // After a circle, the King keeps hold of the tape to try another chore.
  if @refused_circle is none { put_down() }
}

pub fn turn_to_tantrum() {
  put_down()
  turn_to(:tantrum)
  Window.focus("tantrum")
}

pub fn throw_tantrum(tape: Tape) {
  // The Tantrum page itself gives any other reason.
  reign.throw_tantrum(tape) catch refusal {
    if refusal is :circular(chain) { @refused_circle = RefusedCircle { attempt: :tantrum, chain } }
    return
  }

  // The card that had the focus is gone, and the King has to be seen to howl.
  turn_to_tantrum()
  Window.scroll_to("palace")
}

pub fn dismiss_circle() { @refused_circle = none }

fn explain(refusal: Refusal) {
  match refusal {
    :too_dear(shortfall) => toasts.show("The jar is {cookie_count(shortfall)} short.")
    :cut_by_queen =>
      toasts.show("The Queen has cut that tape, and won't have it tied again this month.")
    :circular(chain) => @refused_circle = RefusedCircle { attempt: :tape, chain }
    :already_waits => toasts.show("It already has to wait for that.")
    :no_more_room => toasts.show("There's no room for another of those.")
    :month_over => toasts.show("The month is over.")
  }
}
