// The picture at the top of the page: the palace, cut open like a doll's house.
import ./chores { Chore, Wing }
import ./floor_plan { ceiling_y, station_x }
import ./reign
import ./rooms { Room }

pub view Scene() {
  <header class="scene">
    <h1>"The King Will " <em>"Not"</em> " Nap"</h1>
    <svg
      viewBox="0 0 1280 250"
      preserveAspectRatio="xMidYMax slice"
      role="img"
      aria-label="The palace and its servants"
    >
      <path
        class="hills"
        d="M-900 250v-40q400-90 800-20q200-90 420-40t480-10t520 40q400-60 900 30v40z"
      />
      for wing in Wing.all { <Room wing={wing}/> }
      for i, statute in reign.game.statutes key i {
        if statute.decree is :red_tape(chore, need) { <Ribbon from={need} to={chore}/> }
      }
      <rect class="lawn" x="-900" y="243" width="3080" height="8"/>
    </svg>
  </header>
}

// Red tape hangs across the front of the palace, between the two chores that it ties.
view Ribbon(from: Chore, to: Chore) {
  live reach = station_x(to) - station_x(from)

  <path
    class="ribbon"
    pathLength="1"
    d="M{station_x(from)} {ceiling_y} q{@reach / 2} {24 + @reach.abs() / 20} {@reach} 0"
  />
  for chore in [from, to] {
    <path class="bow" d="M{station_x(chore)} {ceiling_y} l-10-6v12l20-12v12z"/>
  }
}
