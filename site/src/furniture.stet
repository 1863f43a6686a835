// The furniture of each room, which is 160 wide and 80 high.
import ./chores { Wing }

pub view Furniture(wing: Wing) {
  <g stroke-width="1" stroke-opacity="0.55">
    match wing {
      :garden => <Garden/>
      :bedroom => <Bedroom/>
      :library => <Library/>
      :laundry => <Laundry/>
      :bathroom => <Bathroom/>
      :kitchen => <Kitchen/>
    }
  </g>
}

view Garden() {
  // A tree, with Teddy hiding in the hedge beside it.
  <path d="M24 60V30h7v30" fill="#a9764a"/>
  <path d="M16 38a10 10 0 0 1-1-19a13 13 0 0 1 25 0a10 10 0 0 1-1 19z" fill="#79b262"/>
  <circle cx="61" cy="35" r="3.5" fill="#c48f58"/>
  <circle cx="73" cy="35" r="3.5" fill="#c48f58"/>
  <circle cx="67" cy="42" r="8" fill="#c48f58"/>
  <path d="M64 39v1m6-1v1m-3 2v1" stroke-width="2" stroke-opacity="1"/>
  <path
    d="M4 80V50q10-9 21-1q11-9 22 0q20-7 42 0q11-9 22-1q12-8 23 0q12-8 22 2v30z"
    fill="#a6d08b"
  />

  // A peacock.
  <path d="M120 44l-22-6a22 24 0 1 1 44 0z" fill="#4db6a0"/>
  <path
    d="M104 31h0m6-11h0m10-2h0m10 2h0m6 11h0"
    stroke="#ffd75e"
    stroke-width="5"
    stroke-opacity="1"
  />
  <path d="M117 28a3 3 0 1 1 6 0q-1 5 3 10a6.5 7 0 1 1-12 0q4-4 3-8l-4-1z" fill="#3f63c4"/>
}

view Bedroom() {
  // A curtained window.
  <path d="M16 12h36v32H16zM34 12v32M16 28h36" fill="#c9ebfa"/>
  <path d="M11 9h17q0 20-11 24l3 15h-9zM57 9H40q0 20 11 24l-3 15h9z" fill="#d9628c"/>

  // A four-poster bed with three mattresses.
  <path d="M72 80V14h3v66zM146 80V14h3v66z" fill="#a9764a"/>
  <path d="M69 8h84v8q-7 8-14 0q-7 8-14 0q-7 8-14 0q-7 8-14 0q-7 8-14 0q-7 8-14 0z" fill="#8a63c2"/>
  <rect x="120" y="32" width="24" height="11" rx="5" fill="white"/>
  <rect x="75" y="62" width="71" height="10" rx="5" fill="#a9c8f0"/>
  <rect x="75" y="52" width="71" height="10" rx="5" fill="#ffe29a"/>
  <rect x="75" y="42" width="71" height="10" rx="5" fill="#f3a9c3"/>
}

view Library() {
  <rect x="12" y="8" width="76" height="72" fill="#c79c72"/>
  for shelf in 0..3 {
    for book in 0..10 {
      height = 12 + (book * 7 + shelf * 3) % 5
      <rect
        x={15 + book * 7}
        y={28 + shelf * 20 - height}
        width="7"
        height={height}
        fill="hsl({book * 67 + shelf * 110} 50% 74%)"
      />
    }
  }

  // A harp.
  <path d="M114 16v51M121 18v41M128 25v26M135 27v16"/>
  <path
    d="M106 76V16q11-4 18 5t21 5z"
    fill="none"
    stroke="#d9a021"
    stroke-width="4"
    stroke-opacity="1"
  />
}

view Laundry() {
  // A line with a sheet, the pajamas and one sock, over a tub.
  <path d="M4 11q76 10 152 0" fill="none"/>
  <path d="M16 12l46 3l2 31q-12 4-24-1t-25 0z" fill="white"/>
  <path d="M80 16h22l8 10l-5 4l-4-5v23h-8l-2-11l-2 11h-8V25l-4 5l-5-4z" fill="#86aef0"/>
  <path d="M128 14h8v14l5 3q2 6-5 6l-8-5z" fill="#e8606b"/>
  <path d="M106 54h44l-5 26h-34zM108 62h40" fill="#d1aa80"/>
}

view Bathroom() {
  <path d="M136 46V16q-2-9-14-4" fill="none" stroke="#d9a021" stroke-width="3" stroke-opacity="1"/>
  for bubble in 0..7 {
    <circle cx={36 + bubble * 14} cy="42" r={7 + bubble % 3 * 2} fill="white"/>
    <circle cx={20 + bubble * 15} cy={10 + bubble * 8 % 15} r={2 + bubble % 3} fill="#f2fdff"/>
  }

  // A duck, and the tub.
  <path d="M68 24l7 2l-7 3z" fill="#f08a3c"/>
  <path d="M59 30a5.5 5.5 0 1 1 9 0q5 11-8 11t-12-11q5 3 11 0z" fill="#ffd94a"/>
  <path d="M20 44h122q-2 30-24 30l3 6h-8l-3-6H52l-3 6h-8l3-6q-22 0-24-30z" fill="#9edbd8"/>
}

view Kitchen() {
  // The cow.
  <path d="M26 80V42q0-10 10-10h36q10 0 10 10v38h-8V62H34v18z" fill="white"/>
  <path d="M48 32q-3 14 8 13t8-13zM82 44q-12 0-9 10l9 2z" fill="#5d5068"/>
  <path d="M17 22l-3-9l8 6h6l8-6l-3 9l8 2l-7 5H16l-7-5z" fill="#e9cf9f"/>
  <rect x="15" y="18" width="20" height="24" rx="9" fill="white"/>
  <ellipse cx="25" cy="39" rx="11" ry="6.5" fill="#f6b3bd"/>
  <path d="M19 27h3m6 0h3M21 39h1m6 0h1" stroke-width="1.5" stroke-opacity="1"/>

  // The stove, and a steaming pan.
  <path d="M102 80V44h34V4h9v40h5v36z" fill="#83778d"/>
  <path d="M98 33h32v11h-22v-8H98z" fill="#e08a54"/>
  <path d="M114 28q-4-4 0-8t0-8M123 28q-4-4 0-8t0-8" fill="none"/>
}
