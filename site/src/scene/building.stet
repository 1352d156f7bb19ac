// The office block, cut open, with the sky behind it and the basement below.
import ../rules/grid { Room, offices }
import ./track { middle_of }

pub view Building() {
  <Sky/>
  <path class="masonry" d="M88 600V-2h-8v-14h540v14h-8V600Z"/>
  <path class="struts" d="M425-16v-18M505-16v-18M585-16v-18"/>
  <text class="neon" x="505" y="-38">"PRUITT & S"<tspan class="dud">"O"</tspan>"NS"</text>
  for room in offices key room.number() { <Office room={room}/> }
  <Lobby/>
}

view Sky() {
  for star in 0..46 {
    <circle
      class="star"
      cx={star * 173 % 740 - 35}
      cy={star * star * 37 % 420 - 80}
      r={0.7 + F64(star % 3) * 0.4}
    />
  }

  <path class="moon" d="M668-76a26 26 0 1 0 24 40a22 22 0 0 1-24-40"/>
  <path class="skyline" d="M-30 600V380h50v-60h70V600ZM610 600V290h50v80h40V600Z"/>
  <rect class="earth" x="-30" y="596" width="730" height="128" rx="10"/>
}

view Office(room: Room) {
  middle = middle_of(room)

  <g transform="translate({middle.x} {middle.y})">
    <rect
      id="office-{room.number()}"
      class="room"
      class.alternate={(room.column + room.row) % 2 == 0}
      x="-49"
      y="-47"
      width="98"
      height="94"
    />
    <path class="duct" d="M-49 0h98M0-47v94"/>
    <text class="door" x="-44" y="-34">"{room.number()}"</text>
    <Furniture variety={(room.column + room.row * 3) % 4}/>
  </g>
}

view Furniture(variety: Int) {
  match variety {
    0 => {
      <path d="M24 47 21 36h18l-3 11Z" fill="#d98a62"/>
      <path d="M30 36q-13-5-10-16q9 3 10 12q0-13 8-16q5 12-8 20" fill="#86ad6c"/>
      <rect class="window" x="19" y="-39" width="22" height="20"/>
    }
    1 => {
      <rect x="-42" y="18" width="20" height="29" rx="2" fill="#a8ab9c"/>
      <path class="detail" d="M-35 25h6M-42 32h20M-35 39h6"/>
      <circle cx="30" cy="-29" r="9" fill="#fffaf0"/>
      <path class="detail" d="M30-35v6l3-4"/>
    }
    2 => {
      <rect x="24" y="31" width="14" height="16" fill="#fffaf0"/>
      <rect x="24" y="17" width="14" height="15" rx="5" fill="#9fcfe0"/>
      <path class="detail" d="M20-39v19h22M24-35l5 6 4-3 7 8"/>
    }
    else => {
      <path d="M-41 19h5v13h14v5h-19Z" fill="#c9806f"/>
      <path class="detail" d="M-31 37v8m-7 1h14"/>
      <rect class="window" x="19" y="-39" width="22" height="20"/>
    }
  }
}

view Lobby() {
  <rect class="lobby" x="101" y="404" width="498" height="188"/>
  <path class="doors" d="M130 592v-84h76v84M168 508v84M160 546v14M176 546v14"/>
  <path class="struts" d="M262 592v-84m-12 84h24m-24-78 12 8 12-8"/>
  <path d="M268 518l14 8 4 40h-22Z" fill="#c9806f"/>
  <path class="glow" d="M516 494 400 566h135Z"/>
  <path class="lamp" d="M528 566l12-44-16-26"/>
  <path d="M503 494a16 16 0 0 1 27 14Z" fill="#4fa383"/>
  <path d="M372 566h176v7h-8v19H380v-19h-8Z" fill="#b07a4a"/>
  <text class="plaque" x="458" y="585">"YOUR DESK"</text>
}

// Nobody has seen the staff, but more of them come to watch as it gets darker.
pub view Basement(watchers: Int, is_thinking: Bool) {
  <rect class="masonry" x="88" y="596" width="524" height="122"/>
  <rect class="cellar" x="101" y="604" width="498" height="108"/>
  <path class="glow green" d="M400 612 325 692h150Z"/>
  <path d="M386 616a14 12 0 0 1 28 0Z" fill="#4fa383"/>
  <path d="M300 692h200v6h-6v14H306v-14h-6Z" fill="#4a5a52"/>
  <text class="plaque" x="400" y="707">"DEPT. OF ANTICIPATION"</text>
  for (x, y) in [(490, 628), (296, 626), (545, 616), (252, 694), (548, 696)][..watchers] key x {
    <g transform="translate({x} {y})">
      <path
        class="eyes"
        class.shifty={is_thinking}
        style.animation-delay="{x % 7}s"
        d="M-7-2v4M7-2v4"
      />
    </g>
  }
}

pub view Blower(is_blowing: Bool) {
  <g transform="translate(100 662)">
    <circle class="housing" r="35"/>
    <g class="fan" class.spinning={is_blowing}>
      for blade in 0..5 {
        <path transform="rotate({blade * 72})" d="M0 0Q-16-20 0-28Q14-22 0 0"/>
      }
    </g>
    <circle class="housing" r="3"/>
  </g>
}
