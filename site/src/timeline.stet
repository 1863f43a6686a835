// The afternoon as a chart, with a row for each chore.
import ./chores { Chore, Wing }
import ./drafting
import ./formatting { clock_face }
import ./links { Links }
import ./red_tape { TapeTag }
import ./reign
import ./ruler { Ruler }

live scale = Ruler(reign.schedule.end)

pub view Timeline() {
  <section class="timeline paper" aria-label="The afternoon's chores">
    <div class="chart">
      <div class="layer" aria-hidden="true">
        for mark in @scale.marks() {
          <div class="mark" style.left="{@scale.percent(mark)}%">
            <span>{clock_face(mark)}</span>
          </div>
        }
        <Links scale={@scale}/>
      </div>
      for wing in Wing.all {
        <div class="wing" data-wing={wing.name} role="group" aria-label={wing.title}>
          <span class="wing-name">{wing.title}</span>
          for chore in wing.chores() { <ChoreRow chore={chore}/> }
        </div>
      }
      <div class="layer">
        if reign.phase == :afternoon {
          <div class="future" style.left="{@scale.percent(reign.now)}%"></div>
        }
        <div class="pin nap" style.left="{@scale.percent(reign.schedule.end)}%">
          <span>
            if reign.game.is_won() { "Done " } else { "Nap " }
            {clock_face(reign.schedule.end)}
          </span>
        </div>
      </div>
    </div>
    <Legend/>
  </section>
}

view ChoreRow(chore: Chore) {
  live crew = reign.game.palace.job(chore).crew
  live is_tagged = drafting.is_holding_tape and chore != drafting.selected

  <button
    class="plain chore"
    id={chore.name}
    aria-label={chore.title}
    class.critical={reign.time_to_spare[Int(chore)] == 0}
    aria-pressed={chore == drafting.selected}
    aria-describedby={if @is_tagged { "tag-{chore.name}" } else { none }}
    on.click={drafting.pick(chore)}
    on.pointerenter={drafting.point_at(chore)}
    on.pointerleave={drafting.weigh(none)}
    on.focus={drafting.point_at(chore)}
    on.blur={drafting.weigh(none)}
  >
    <span class="name">{chore.title}</span>
    <span class="crew">
      for _ in 0..@crew { <i class="servant"></i> }
      if reign.last_move?.to == chore { <small class="moved">"+1"</small> }
      if reign.last_move?.from == chore { <small class="moved">"−1"</small> }
    </span>
    <span class="track">
      <Bar chore={chore}/>
      <Outline chore={chore}/>
      if @is_tagged { <TapeTag need={chore}/> }
    </span>
  </button>
}

view Bar(chore: Chore) {
  live span = reign.schedule.spans[Int(chore)]
  live job = reign.game.palace.job(chore)

  <span
    class="time-to-spare"
    style.left="{@scale.percent(@span.finish)}%"
    style.width="{@scale.percent(reign.time_to_spare[Int(chore)])}%"
  ></span>
  <span
    class="bar"
    style.left="{@scale.percent(@span.start)}%"
    style.width="{@scale.percent(@job.duration())}%"
  >
    <span
      class="paperwork"
      style.width="{Int(@job.paperwork) * 60 * 100 / @job.duration()}%"
    ></span>
    for _ in 0..reign.game.level(:fuss(chore)) { <i class="seal"></i> }
  </span>
}

// Where the bar would go, if the decree that's being weighed would move it.
view Outline(chore: Chore) {
  offer = drafting.preview else return
  span = offer.schedule.spans[Int(chore)]

  if span != reign.schedule.spans[Int(chore)] {
    <span
      class="outline"
      style.left="{@scale.percent(span.start)}%"
      style.width="{@scale.percent(Int(span.finish) - span.start)}%"
    ></span>
  }
}

view Legend() {
  <ul class="legend">
    <li><i class="sample longest"></i>"Longest chain"</li>
    <li><i class="sample spare"></i>"Time to spare"</li>
    <li><i class="servant"></i>"Servant"</li>
    <li><small class="change">"+1"</small>"Moved by Nanny"</li>
    <li><i class="seal"></i>"Fuss"</li>
    <li><i class="sample paperwork"></i>"Paperwork"</li>
    <li><i class="sample tape"></i>"Red tape"</li>
  </ul>
}
