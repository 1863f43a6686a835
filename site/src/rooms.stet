// A wing of the palace: its room, its servants, and the offices that pile up on its roof.
import ./chores { Chore, Wing }
import ./decree_titles { offices }
import ./decrees { top_level }
import ./floor_plan { ceiling_y, floor_y, room_width, room_x, station_x }
import ./furniture { Furniture }
import ./reign

const story_height = 26
const skin_tones: List<Literal> = ["#f9d5b5", "#c68b5e", "#ecb88f", "#9f6d4a"]

pub view Room(wing: Wing) {
  <g class="room" data-wing={wing.name}>
    <g transform="translate({room_x(wing)} {ceiling_y})">
      <Offices wing={wing}/>
      for merlon in 0..8 {
        <rect class="stone" x={4 + merlon * 20} y="-13" width="12" height="8"/>
      }
      <rect class="stone" y="-7" width={room_width} height="92"/>
      <rect class="wall" x="4" y="2" width={room_width - 8} height="78" rx="5"/>
      <Furniture wing={wing}/>
    </g>
    for chore in wing.chores() { <Station chore={chore}/> }
  </g>
}

view Offices(wing: Wing) {
  live count = reign.game.level(:office(wing))

  <g class="turret" style.translate="0 {-story_height * @count}px">
    // On the tallest tower, a flag would run into the page's title.
    if @count < top_level { <path d="M80-36v-13l15 4l-15 4" fill="#f6bd3b"/> }
    <path class="roof" d="M40-8q30-8 40-29q10 21 40 29z"/>
  </g>
  for story in 0..@count {
    lean = if (story + Int(wing)) % 2 == 0 { 1 } else { -1 }
    <g transform="translate({80 + lean * 3} {-8 - story * story_height}) rotate({lean})">
      <g class="office">
        <rect class="wall" x="-72" y={-story_height} width="144" height={story_height + 2}/>
        <rect class="roof" x="-75" y={-story_height} width="150" height="5"/>
        <text y="-9">{offices(wing)[story]}</text>
      </g>
    </g>
  }
}

// A chore's crew stands in front of its pile of decrees.
view Station(chore: Chore) {
  live crew = reign.game.palace.job(chore).crew

  <g
    data-chore={chore.name}
    class.working={reign.phase == :afternoon and reign.schedule.is_under_way(chore, reign.now)}
    transform="translate({station_x(chore)} {floor_y})"
  >
    for ream in 0..reign.game.level(:fuss(chore)) * 4 {
      <rect class="ream" x={ream * 5 % 3 - 4} y={-5 - ream * 5} width="16" height="5"/>
    }
    for place in 0..@crew {
      <g transform="translate({place * 7 - (@crew - 1) * 7 / 2} {place % 2 * 2})">
        <Servant number={Int(chore) + place}/>
      </g>
    }
  </g>
}

view Servant(number: Int) {
  <g class="figure" style.animation-delay="{number * -70}ms">
    <path class="roof" d="M-6 0q0-15 6-15t6 15z"/>
    <path d="M-3 0l1-9h4l1 9z" fill="white" stroke="none"/>
    <circle cy="-18" r="4.5" fill={skin_tones[number % skin_tones.size]}/>
    <path d="M-5-20a5 4.5 0 0 1 10 0z" fill="white"/>
    <path d="M-1.5-17.5h0m3 0h0" stroke-width="1.3"/>
  </g>
}
