// The King, and the hall in the middle of the palace where he holds court.
import ./floor_plan { floor_y }
import ./reign
import ./speech { complaint, protest }

type Mood = sulking | howling | shouting | asleep | feasting

live mood: Mood = match reign.phase {
  :morning if reign.game.tantrum?.day == reign.game.day() => :howling
  :morning => :sulking
  :afternoon => :shouting
  :ended if reign.game.is_won() => :feasting
  else => :asleep
}

pub view SpeechBubble() {
  <p class="speech" key={@mood.name}>
    match @mood {
      :sulking => "{complaint(reign.game.day())}"
      :howling => "WAAAAAH! It is OUR tape! Put it BACK!"
      :shouting => "{protest(reign.now * 100 / reign.schedule.end)}"
      :asleep => "Zzz… not… tired… zzz"
      :feasting => "SUPPER! We told you We were not tired."
    }
  </p>
}

pub view ThroneHall() {
  <g transform="translate(640 {floor_y})">
    // The dome, the walls and the arch.
    <path d="M0-208v-24l26 7l-26 7" fill="#c62f3e"/>
    <path d="M-72-150q-10-30 30-41t42-20q2 9 42 20t30 41z" fill="#8a63c2"/>
    <path d="M-30-150q-8-30 12-41t18-20q-2 9 18 20t12 41z" fill="#f6bd3b"/>
    for merlon in 0..9 {
      <rect x={merlon * 23 - 100} y="-156" width="16" height="12" fill="#f3e2c0"/>
    }
    <rect x="-100" y="-147" width="200" height="152" fill="#f3e2c0"/>
    <path d="M-92 0v-94q0-46 92-46t92 46v94z" fill="#fff4d6"/>
    // The throne is a high chair.
    <path d="M-28-24l-7 24h7l7-24zM28-24l7 24h-7l-7-24z" fill="#e0a52b"/>
    <path d="M-40-22v-72q0-32 40-32t40 32v72z" fill="#e0a52b"/>
    <path d="M-33-28v-65q0-26 33-26t33 26v65z" fill="#6a469f"/>
    <King/>
    if @mood == :feasting { <SupperTable/> } else { <CookieJar/> }
  </g>
}

view King() {
  <g transform="translate(0 -26)">
    <g class="king" data-mood={@mood.name}>
      <path d="M-17-36q-14 14-14 36h62q0-22-14-36z" fill="#c62f3e"/>
      <path d="M-12-36q-9 18-6 36h36q3-18-6-36z" fill="#9cc0f5"/>
      for side in [-1, 1] {
        <g transform="scale({side} 1)">
          <ellipse
            cx="12"
            cy="2"
            rx="7"
            ry="9"
            fill={if side == 1 { "#e8606b" } else { "#fbd3b0" }}
          />
          <g class="arm">
            <rect x="11" y="-32" width="10" height="19" rx="5" fill="#9cc0f5"/>
            <circle cx="16" cy="-11" r="5" fill="#fbd3b0"/>
          </g>
          <circle cx="24" cy="-53" r="5" fill="#fbd3b0"/>
        </g>
      }
      <rect x="-21" y="-38" width="42" height="12" rx="6" fill="white"/>
      <g transform="translate(0 -55)"><Head/></g>
    </g>
  </g>
}

view Head() {
  <ellipse rx="24" ry="22" fill="#fbd3b0"/>
  <path d="M-15 8h0M15 8h0" stroke="#f59f9a" stroke-width="10"/>
  <path d="M-3-17q-7 8 1 9q5-1 2-5" fill="none" stroke="#a85a2a" stroke-width="2"/>
  <path
    d="M-19-15l-4-25l13 11l10-16l10 16l13-11l-4 25q-19-5-38 0z"
    fill="#ffd04d"
    transform="rotate(9)"
  />
  <circle cx="4" cy="-25" r="3" fill="#c62f3e"/>
  <g fill="none" stroke-width="1.8"><Face/></g>
}

view Face() {
  match @mood {
    :sulking => {
      <path d="M-9 1v1M9 1v1" stroke-width="4.5"/>
      <path d="M-14-7l9 4M14-7l-9 4M-5 14q5-6 10 0"/>
    }
    :howling => {
      <ellipse cy="2" rx="22" ry="19" fill="#e8404b55" stroke="none"/>
      <path d="M-14-2q5-5 9-1M14-2q-5-5-9-1M-14-7l8-4M14-7l-8-4"/>
      <path d="M-12 17q-1-16 12-16t12 16q-12 6-24 0z" fill="#8c2332"/>
      <path d="M-6 18q6-8 12 0q-6 2-12 0z" fill="#f59f9a" stroke="none"/>
      <path
        class="tears"
        d="M-15-2q-22-16-34 22M15-2q22-16 34 22M-15 0q-16-4-21 26M15 0q16-4 21 26"
      />
    }
    :shouting => {
      <path d="M-13-5l7 3l-7 3M13-5l-7 3l7 3"/>
      <path d="M-8 16q0-12 8-12t8 12q-8 3-16 0z" fill="#8c2332"/>
    }
    :asleep => <path d="M-14 1q5 5 10 0M14 1q-5 5-10 0M-2 13a2 2.5 0 1 0 4 0a2 2.5 0 1 0-4 0"/>
    :feasting => {
      <path d="M-14 1q5-7 10 0M14 1q-5-7-10 0"/>
      <path d="M-9 7h18q-1 11-9 11t-9-11z" fill="#8c2332"/>
    }
  }
}

// The jar shows a cookie for every fifteen or so, until it's full.
view CookieJar() {
  <rect x="-82" y="-42" width="36" height="42" rx="8" fill="#e6f6fb"/>
  <rect x="-78" y="-47" width="28" height="6" rx="3" fill="#c62f3e"/>
  for cookie in 0..min(12, reign.cookies.ceil_div(15)) {
    <g transform="translate({cookie % 3 * 10 - 74} {-7 - cookie / 3 * 9}) rotate({cookie * 70})">
      <circle r="5.5" fill="#e0a860" stroke-width="0.7"/>
      <path d="M-2-2h0M2.5 0h0M-1 2.5h0" stroke-width="1.6"/>
    </g>
  }
}

view SupperTable() {
  <path d="M-84-24h130v20q-65 6-130 0z" fill="white"/>
  <path d="M-78-24v-15h36v15zM-72-39v-13h24v13z" fill="#f7b6cb"/>
  <circle cx="-60" cy="-56" r="4" fill="#c62f3e"/>
  <path d="M-14-33q14-16 28 0z" fill="#ffd04d"/>
  <path d="M-18-34h36q-2 10-10 10h-16q-8 0-10-10z" fill="#5d8fe0"/>
}
