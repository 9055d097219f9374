// One traveler opening their suitcase in a hotel room.
import icons { Icon }
import ../picture/figure { Figure }
import ../rules/timetable { Platform }
import ./endings { Ending }
import ./stories { story_of }

pub view Postcard(ending: Ending) {
  <figure class="postcard from-{ending.platform.name}" class.right={ending.is_right()}>
    <svg viewBox="0 0 480 280" aria-hidden="true">
      <Room platform={ending.platform}/>
      <ellipse class="shadow" cx="175" cy="262" rx="46" ry="9"/>
      <g transform="translate(175 262) scale(2.6)">
        <g class="guest"><Figure character={ending.traveler} is_happy={ending.is_right()}/></g>
      </g>
      <text class="reaction" x="218" y="86">
        if ending.is_right() { "♥" } else { "?!" }
      </text>
      <OpenSuitcase ending={ending}/>
    </svg>
    <figcaption>
      <p class="setup">{ending.setup()}</p>
      <p class="reveal">"{ending.contents()}."</p>
      <p class="punchline">{ending.punchline()}</p>
    </figcaption>
  </figure>
}

// The view from the window: a harbor, a town, mountains or fir trees.
table skyline(platform: Platform) -> Str {
  :one   => "M 0 100 V 76 q 11 -8 22 0 t 22 0 t 22 0 t 22 0 V 100 z M 24 62 h 42 l -9 11 h -25 z M 47 26 v 33 h -21 z M 50 34 v 25 h 14 z"
  :two   => "M 0 100 V 66 l 12 -12 l 12 12 V 50 l 9 -30 l 9 30 V 72 h 8 V 58 l 13 -13 l 13 13 V 68 h 12 V 100 z"
  :three => "M 0 100 V 72 L 24 32 L 42 62 L 62 22 L 88 70 V 100 z"
  :four  => "M 0 100 V 86 h 18 v -6 h -11 l 14 -44 l 14 44 h -11 v 6 h 36 v -6 h -9 l 12 -32 l 12 32 h -9 v 6 H 88 V 100 z"
}

view Room(platform: Platform) {
  <rect class="wallpaper" width="480" height="230"/>
  <path class="stripes" d="M 0 115 H 480"/>
  <rect class="floorboards" y="228" width="480" height="52"/>
  <rect class="skirting" y="220" width="480" height="10"/>
  <g transform="translate(26 42)">
    <rect class="sky" width="88" height="100"/>
    <circle class="sun" cx="70" cy="19" r="9"/>
    <path class="skyline" d={skyline(platform)}/>
    <path class="frame" d="M 0 100 V 0 H 88 V 100 M -8 101 H 96"/>
  </g>
}

view OpenSuitcase(ending: Ending) {
  <g transform="translate(345 205)">
    <ellipse class="shadow" cy="57" rx="100" ry="10"/>
    <rect class="lid" x="-82" y="-82" width="164" height="86" rx="12"/>
    <g class="prize">
      <circle class="rays" r="68"/>
      <circle class="halo" r="54"/>
      <svg x="-38" y="-38" width="76" height="76" viewBox="0 0 24 24">
        <Icon name={story_of(ending.bag_owner).icon} width="24" height="24" stroke-width="1.4"/>
      </svg>
    </g>
    <rect class="case" x="-88" width="176" height="56" rx="10"/>
    <path class="straps" d="M -52 1.5 v 53 M 52 1.5 v 53"/>
    <path class="handle" d="M -20 20 v 12 h 40 v -12"/>
  </g>
}
