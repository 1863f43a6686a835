import ./formatting { time_span }

// The pieces of a card that the King can press, on his desk or on the Tantrum page.

// Its caller's sheet gives it its padding, and the four colors that card.css names.
pub view Card(children: view(), is_ruled_out: Bool = false, ...button) {
  <button class="plain choice" class.ruled-out={is_ruled_out} ...>children()</button>
}

pub view Kind(children: view()) { <span class="kind">children()</span> }

// How much later the card would make the nap.
pub view Outcome(delay: Int) {
  <Pill class="outcome" matters={delay > 0}>
    if delay > 0 { "Nap {time_span(delay)} later" } else { "Nap no later" }
  </Pill>
}

pub view Pill(children: view(), matters: Bool = false, ...span) {
  <span class="pill" class.matters={matters} ...>children()</span>
}
