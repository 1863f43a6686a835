// Where the King picks a cut tape to howl for, or is told why he can't.
import ./card { Card, Kind, Outcome, Pill }
import ./decree_titles { tape_title }
import ./decrees { Tape }
import ./drafting
import ./formatting { describe_tape }
import ./offer { tantrum_delay }
import ./reign

live is_on_offer =
  reign.phase == :morning and reign.game.tantrum is none and not reign.game.cut_tapes().is_empty()

pub view TantrumNotice() {
  if @is_on_offer {
    <p class="unused">
      <b>"The King has a tantrum left."</b> " "
      <button class="link" on.click={drafting.turn_to_tantrum()}>"Pick a cut tape…"</button>
    </p>
  }
}

pub view TantrumLeaf() {
  <div class="tantrum">
    <p id="tantrum" tabindex="-1">
      if @is_on_offer {
        "Once a month, the King may howl until one cut tape is put back. It's free, but the Queen may cut it again."
      } else {
        {why_not()}
      }
    </p>
    if @is_on_offer {
      for tape in reign.game.cut_tapes() key (tape.chore, tape.need) { <TantrumCard tape={tape}/> }
    }
  </div>
}

fn why_not() -> Text {
  if reign.game.month == :january {
    "January has no Queen, and so no tantrum."
  } else if reign.game.tantrum is some(thrown) {
    "This month's tantrum is used. On day {thrown.day}, it put back {describe_tape(thrown.tape)}."
  } else if reign.phase == :ended {
    "The month is over, so it's too late for a tantrum."
  } else if reign.phase != :morning {
    "A tantrum can only be thrown in the morning."
  } else {
    "The Queen has cut no tape, so there's nothing to throw a tantrum for."
  }
}

// While a tantrum is on offer, only a circle can rule out a tape that lies cut.
view TantrumCard(tape: Tape) {
  live delay = tantrum_delay(reign.game, tape)

  <Card class="howl" is_ruled_out={@delay is none} on.click={drafting.throw_tantrum(tape)}>
    <Kind>
      if @delay is none { "No tantrum for" } else { "Throw a tantrum for" }
    </Kind>
    <strong>{tape_title(tape)}</strong>
    if @delay is some(seconds) {
      <Outcome delay={seconds}/>
    } else {
      <Pill class="outcome">"It would now close a circle"</Pill>
    }
  </Card>
}
