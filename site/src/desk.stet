// The selected chore, and the decrees that could slow it down.
import icons { Icon }
import ./card { Card, Kind, Outcome, Pill }
import ./chores { Chore }
import ./decree_titles { decree_title }
import ./decrees { Decree, fuss_work, office_paperwork, top_level }
import ./drafting
import ./formatting { clock_face, cookie_count, quoted, time_span }
import ./offer { offer_for }
import ./reign

pub view Desk() {
  live chore = drafting.selected
  live work = fuss_work(reign.game.level(:fuss(@chore)))

  <div class="desk" data-wing={@chore.wing.name}>
    <Summary chore={@chore}/>
    <DecreeCard
      id="fuss"
      kind="Fuss"
      decree={:fuss(@chore)}
      effect="{@work} min more work, which its servants share."
    />
    <DecreeCard
      id="office"
      kind="Office"
      decree={:office(@chore.wing)}
      effect="{office_paperwork} min of paperwork on every {@chore.wing.name} chore."
    />
    <TapeCard/>
  </div>
}

view Summary(chore: Chore) {
  live job = reign.game.palace.job(chore)
  live spare = reign.time_to_spare[Int(chore)]
  live needs = reign.game.palace.needs(chore).map(quoted).join(" and ")

  <header>
    <h2>{chore.title}</h2>
    <Pill class="standing" matters={@spare == 0}>
      if @spare == 0 { "On the longest chain" } else { "{time_span(@spare)} to spare" }
    </Pill>
    <p class="facts">
      "Takes {@job.crew.with_noun("servant", "servants")} {time_span(@job.duration())}. "
      "Starts at {clock_face(reign.schedule.start(chore))}, "
      if @needs.is_empty() { "right after lunch." } else { "after {@needs}." }
    </p>
  </header>
}

view DecreeCard(id: HtmlName, kind: Str, decree: Decree, effect: Str) {
  live available = offer_for(reign.game, decree)

  <Card
    id={id}
    class="decree"
    is_ruled_out={@available is none}
    disabled={@available is none}
    on.click={drafting.seal(decree)}
    on.pointerenter={drafting.weigh(decree)}
    on.pointerleave={drafting.weigh(none)}
    on.focus={drafting.weigh(decree)}
    on.blur={drafting.weigh(none)}
  >
    if @available is some(offer) {
      <Kind>
        "{kind} {offer.level + 1} of {top_level}"
        if offer.is_half_price() { <em>" · half price today"</em> }
      </Kind>
      <strong>{decree_title(decree, offer.level)}</strong>
      <span class="effect">{effect}</span>
      <Outcome delay={offer.delay}/>
      <Price cookies={offer.price}/>
    } else {
      <Kind>"{kind}: all {top_level} decreed"</Kind>
      <span class="effect">"Even the King can't think of another."</span>
    }
  </Card>
}

view TapeCard() {
  <Card
    id="red-tape"
    class="decree"
    aria-pressed={drafting.is_holding_tape}
    on.click={drafting.toggle_tape()}
  >
    <Kind>"Red tape no. {reign.game.tape_level() + 1}"</Kind>
    <strong>"Make it wait for another chore…"</strong>
    <span class="effect">"Tie the start of one chain to the end of another."</span>
    <Price cookies={reign.game.next_tape_price()}/>
  </Card>
}

view Price(cookies: Int) {
  <span
    class="price"
    class.too-dear={cookies > reign.game.cookies}
    role="img"
    aria-label={cookie_count(cookies)}
  >
    <Icon name={icons.cookie}/>
    "{cookies}"
  </span>
}
