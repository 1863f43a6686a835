// What the page says while the King picks a chore to wait for, and when he picks a circle.
import widgets/dialog
import ./chores { Chore }
import ./decrees { Tape }
import ./drafting { Attempt }
import ./formatting { quoted, time_span }
import ./offer { Offer }
import ./reign

type Verdict = later(Int) | no_later | cut | circular | already_waits

fn verdict_on(need: Chore) -> Verdict? {
  tape = Tape { chore: drafting.selected, need }
  offer = Offer(reign.game, :red_tape(tape)) catch refusal {
    return match refusal {
      :cut_by_queen => :cut
      :circular(_) => :circular
      :already_waits => :already_waits

      // None of these meets a tape that's held: the month's end puts it down, red tape has no
      // limit, and an offer doesn't look in the jar.
      :month_over | :no_more_room | :too_dear(_) => none
    }
  }

  if offer.delay > 0 { :later(offer.delay) } else { :no_later }
}

// What would come of making the selected chore wait for this one.
pub view TapeTag(need: Chore) {
  live verdict = verdict_on(need)

  if @verdict is some(verdict) {
    <span
      id="tag-{need.name}"
      class="tag"
      class.matters={verdict is :later(_)}
      class.cut={verdict == :cut}
      class.circular={verdict == :circular}
    >
      match verdict {
        :later(delay) => "+{time_span(delay)}"
        :no_later => "no later"
        :cut => "cut by the Queen"
        :circular => "circular"
        :already_waits => "already waits"
      }
    </span>
  }
}

pub view TapePrompt() {
  <div class="prompt" role="status">
    <span>"What shall {quoted(drafting.selected)} wait for? Pick a chore."</span>
    <button class="small" on.click={drafting.put_down()}>"Cancel"</button>
  </div>
}

pub view CircleRefusal(attempt: Attempt, chain: List<Chore>) {
  <dialog.Dialog aria-label="Refused" on.close={drafting.dismiss_circle()}>
    <h2>"The Chancellor refuses"</h2>
    <p>
      "“Sire, they would all be waiting for each other, and there would never be supper either.”"
    </p>
    <ol class="circle">
      <li><b>{chain[0].title}</b> " would wait for"</li>
      for chore in reverse chain[1..] { <li><b>{chore.title}</b> ", which waits for"</li> }
      <li><b>{chain[0].title}</b></li>
    </ol>
    <p>
      match attempt {
        :tape => "No cookies were spent."
        :tantrum => "The tantrum is still unused."
      }
    </p>
    <button class="primary" on.click={drafting.dismiss_circle()}>"Hmph"</button>
  </dialog.Dialog>
}
