// The hall, the trains beyond its arches, and the steam.
import ../game
import ../rules/hall
import ../rules/steam
import ../rules/timetable { Platform }
import ./svg

const arch = "M -72 132 V 72 a 72 58 0 0 1 144 0 V 132"

pub view Hall() {
  <g aria-hidden="true">
    <Floor/>
    for platform in Platform.all { <Bay platform={platform}/> }
    for x in [240, 480, 720] { <Lamp x={x}/> }
    for x in [24, 936] { <Palm x={x}/> }
    for i, vent in game.station.vents() key i {
      <g class="vent {vent.pressure.name}" transform={svg.translate(vent.center)}>
        <circle class="reach" r={steam.radius}/>
        <ellipse class="grate" rx="30" ry="17"/>
        <path class="slots" d="M -18 -7 v 14 M -9 -11 v 22 M 0 -12 v 24 M 9 -11 v 22 M 18 -7 v 14"/>
        <path
          class="wisps"
          d="M -14 -8 q -9 -10 0 -20 t 0 -20 M 0 -12 q -9 -12 0 -24 t 0 -24 M 14 -8 q -9 -10 0 -20 t 0 -20"
        />
      </g>
    }
  </g>
}

view Floor() {
  <defs>
    <pattern id="tiles" width="96" height="60" patternUnits="userSpaceOnUse">
      <rect width="96" height="60" fill="#f1e4c9"/>
      <path d="M 48 0 L 96 30 L 48 60 L 0 30 z" fill="#eadabb"/>
    </pattern>
  </defs>
  <rect width={hall.width} height={hall.height} fill="url(#tiles)"/>
  <g class="compass" transform="translate(480 380) scale(1 0.62)">
    <circle r="122"/>
    <circle r="108"/>
    <path
      d="M 0 -70 L 14 -14 L 70 0 L 14 14 L 0 70 L -14 14 L -70 0 L -14 -14 z"
      transform="rotate(45)"
    />
    <path d="M 0 -104 L 17 -17 L 104 0 L 17 17 L 0 104 L -17 17 L -104 0 L -17 -17 z"/>
  </g>
  <rect class="wall-shadow" y="132" width={hall.width} height="9"/>
  <rect class="mat" x="225" y="594" width="510" height="40" rx="8"/>
  <text class="way-in" x="480" y="613">"WAY IN"</text>
}

// A quarter of the back wall. It's an <svg> of its own, which hides the train as that pulls out.
view Bay(platform: Platform) {
  live door = game.station.timetable.door(platform)
  live has_left = game.station.has_left(platform)

  <g class="bay {@door.name}" class.departed={@has_left}>
    <path
      class="daylight"
      transform="translate({hall.door(platform).x} 132)"
      d="M -72 0 h 144 l 34 96 h -212 z"
    />
    <svg x={hall.door(platform).x - 120.5} width="241" height="132" viewBox="-120.5 0 241 132">
      <rect class="sky" x="-80" width="160" height="132"/>
      <path class="hills" d="M -80 92 q 40 -30 80 -8 t 80 -10 V 132 H -80 z"/>
      <Carriage platform={platform}/>
      <rect class="platform-edge" x="-80" y="118" width="160" height="14"/>
      for side in [-1, 1] {
        <g transform="scale({side} 1)">
          <path
            class="gate"
            d="M 72 126 H 1 M 72 84 H 1 M 2 132 V 62 M 16 132 V 66 M 30 132 V 70 M 44 132 V 73 M 58 132 V 76"
          />
        </g>
      }
      <path class="wall" d="{arch} H 121 V 0 H -121 V 132 z"/>
      <path class="dado" d="M -121 96 h 49 v 36 h -49 z M 121 96 h -49 v 36 h 49 z"/>
      <path class="arch" d={arch}/>
      <circle class="keystone" cy="19" r="16"/>
      <text class="platform-number" y="26">"{platform.number()}"</text>
    </svg>
  </g>
}

table livery(platform: Platform) -> Literal {
  :one   => "#c99a2e"
  :two   => "#8e3038"
  :three => "#2f6a52"
  :four  => "#34527e"
}

view Carriage(platform: Platform) {
  <g class="carriage">
    <rect fill="#35302e" x="-100" y="42" width="200" height="78" rx="12"/>
    <rect fill={livery(platform)} x="-100" y="52" width="200" height="60"/>
    <path class="lining" d="M -100 97 h 82 m 36 0 h 82 M -18 112 V 57 h 36 v 55"/>
    for x in [-82, -52, -11, 30, 60] {
      <rect class="window" x={x} y="63" width="22" height="25" rx="4"/>
    }
  </g>
}

view Lamp(x: Int) {
  <g class="lamp" transform="translate({x} 52)">
    <circle class="glow" r="26"/>
    <path d="M 0 -52 V -10 M -7 -11 h 14"/>
    <circle r="11"/>
  </g>
}

view Palm(x: Int) {
  <g transform="translate({x} 590)">
    for angle in [-56, -28, 0, 28, 56] {
      <path class="frond" transform="rotate({angle})" d="M 0 0 q -13 -28 0 -54 q 13 26 0 54"/>
    }
    <path class="pot" d="M -15 -4 h 30 l -5 26 h -20 z"/>
  </g>
}

// Whoever is inside a cloud isn't drawn at all, so the clouds can go behind everyone else.
pub view Steam() {
  for i, vent in game.station.vents() key i {
    <g transform={svg.translate(vent.center)} aria-hidden="true">
      <g class="cloud {vent.pressure.name}">
        for puff in 0..9 {
          <circle transform="rotate({puff * 40})" cx="68" r={32 + puff % 3 * 5}/>
        }
        <circle class="heart" r="80"/>
        <path d="M -52 -12 a 24 24 0 0 1 42 -20 M 8 -22 a 22 22 0 0 1 42 12 M -26 34 a 26 22 0 0 0 52 0"/>
      </g>
    </g>
  }
}
