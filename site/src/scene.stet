// The picture at the top of the page: the palace, cut open like a doll's house.
import ./chores { Chore, Wing }
import ./floor_plan { ceiling_y, floor_y, station_x }
import ./king { SpeechBubble, ThroneHall }
import ./reign
import ./rooms { Room }
import ./sky { Sky }

pub view Scene() {
  <header id="palace" class="scene" class.night={reign.phase == :night}>
    <div class="sunset" style.opacity={sky.lateness * sky.lateness}></div>
    <h1>"The King Will " <em>"Not"</em> " Nap"</h1>
    <svg
      viewBox="0 0 1280 250"
      preserveAspectRatio="xMidYMax slice"
      role="img"
      aria-label={
        if reign.is_queen_here {
          "The palace, and the Queen with her scissors"
        } else {
          "The palace and its servants"
        }
      }
    >
      <Sky/>
      <g class="grounds">
        <path
          class="hills"
          d="M-900 250v-40q400-90 800-20q200-90 420-40t480-10t520 40q400-60 900 30v40z"
        />
        for wing in Wing.all { <Room wing={wing}/> }
        for i, statute in reign.game.statutes key i {
          if statute.tape() is some(tape) and not reign.is_gone(tape) {
            <Ribbon from={tape.need} to={tape.chore}/>
          }
        }
        <ThroneHall/>
        <rect class="lawn" x="-900" y="243" width="3080" height="8"/>
      </g>
      <NannyOnHerRounds/>
      if reign.is_queen_here { <Queen/> }
    </svg>
    <SpeechBubble/>
  </header>
}

// Red tape hangs across the front of the palace, between the two chores that it ties.
view Ribbon(from: Chore, to: Chore) {
  live reach = station_x(to) - station_x(from)

  <path
    class="ribbon"
    pathLength="1"
    d="M{station_x(from)} {ceiling_y} q{@reach / 2} {24 + @reach.abs() / 20} {@reach} 0"
  />
  for chore in [from, to] {
    <path class="bow" d="M{station_x(chore)} {ceiling_y} l-10-6v12l20-12v12z"/>
  }
}

// By day she waits beside the throne. By night she leads a servant from one chore to another.
view NannyOnHerRounds() {
  if reign.phase == :night and reign.last_move is some(move) {
    <g
      class="rounds"
      style.--from="{station_x(move.from)}px"
      style.translate="{station_x(move.to)}px"
    >
      <circle cy={floor_y - 40} r="48" fill="#ffe9a04d" stroke="none"/>
      <Nanny/>
    </g>
  } else {
    <g transform="translate(708 0)"><Nanny/></g>
  }
}

view Nanny() {
  <g transform="translate(0 {floor_y})" stroke-width="1.2">
    <path d="M-17 0l10-36q-5-20 7-20t7 20l10 36z" fill="#3d4a7a"/>
    <path d="M-10-4l5-31h10l5 31z" fill="white"/>
    <circle cy="-78" r="6" fill="#d8d4de"/>
    <circle cy="-64" r="10" fill="#ecb88f"/>
    <path d="M-10-66a10 9 0 0 1 20 0q-7 0-10-5q-3 5-10 5z" fill="#d8d4de"/>
    // Her spectacles and her candle.
    <path d="M-7-64a3 3 0 1 0 6 0h2a3 3 0 1 0 6 0zM-2-57.5h4" fill="white" stroke-width="0.9"/>
    <path d="M-4-50l-5 9l-8-2" fill="none" stroke="#3d4a7a" stroke-width="4"/>
    <path d="M-19-44v-11h4v11z" fill="white"/>
    <path d="M-17-56q-5-3 0-9q5 6 0 9z" fill="#ffb52e" stroke="none"/>
  </g>
}

// She stands by the throne, where even a phone shows her, and holds up any tape that she has cut.
view Queen() {
  <g class="queen" transform="translate(566 {floor_y}) scale(-1 1)" stroke-width="1.2">
    <circle cy="-52" r="60" fill="#c9fff03d" stroke="none"/>
    <path d="M-25 0q4-32 17-48q-4-20 8-20t8 20q13 16 17 48z" fill="#23907f"/>
    <path d="M-10 0l10-46l10 46z" fill="#ffe39a"/>
    <path d="M-13-66q-5-28 13-28t13 28z" fill="#a85a2a"/>
    <path d="M-12-67q12 10 24 0q-12-5-24 0z" fill="white"/>
    <ellipse cy="-79" rx="9" ry="10.5" fill="#fbd3b0"/>
    <path d="M-9-87l-3-17l7 7l5-10l5 10l7-7l-3 17z" fill="#ffd04d"/>
    <path d="M-6-83l4 1M6-83l-4 1M-4-79h0.1M4-79h0.1M-3-73.5q3 2 6-1" fill="none"/>
    <path d="M7-60l11 6l7-10M-7-60l-11 6l-7-12" fill="none" stroke="#23907f" stroke-width="5"/>
    if reign.diary.last()?.cut is not none {
      <path class="scrap" d="M-37-40q9-9 3-17t9-10q-1 9-6 14t2 14"/>
    }
    <circle cx="-25" cy="-67" r="3" fill="#fbd3b0"/>
    <g class="scissors" transform="translate(29 -77) rotate(18)">
      for side in [-1, 1] {
        <g transform="scale({side} 1)">
          <g class="blade">
            <path d="M-2 9v-39q7 14 4 39z" fill="#e8eef5"/>
            <circle cy="13" r="4" fill="none" stroke="#ffd04d" stroke-width="2.5"/>
          </g>
        </g>
      }
    </g>
  </g>
}
