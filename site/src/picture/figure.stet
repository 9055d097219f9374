// A traveler and a suitcase, drawn facing right with their feet at the origin.
import ../rules/cast { Character }

// The coats are muted, which leaves the bright colors to the threads.
const coats: List<Literal> = [
  "#41597a", "#8a4a4f", "#5d7355", "#b98f4a", "#6b5a80", "#3f7377", "#55504e",
]

const skins: List<Literal> = ["#f4cfae", "#a86f48", "#e6b28a", "#80502f", "#cf9866"]

type Hat = bowler | bun | cap | top_hat | bobble | sun_hat | curls | beret

pub view Figure(character: Character, is_happy: Bool, is_reading: Bool = false) {
  live number = Int(character)
  live coat = coats[@number % coats.size]
  live skin = skins[@number % skins.size]

  <g class="figure">
    <path class="leg" d="M -4 -16 V -2 h 3"/>
    <path class="leg far" d="M 4 -16 V -2 h 3"/>
    <g class="torso">
      <path fill={@coat} d="M -13 -13 L -10 -35 Q 0 -45 10 -35 L 13 -13 Q 0 -9 -13 -13"/>
      <path class="collar" d="M -7 -38 Q 1 -32 8 -38 M 4 -29 v 0.1 M 4.5 -22 v 0.1"/>
      <path class="sleeve" stroke={@coat} d="M -8 -34 L -15 -26"/>
      <circle fill={@skin} cx="-16" cy="-24" r="3"/>
      <circle fill={@skin} cy="-49" r="12"/>
      <path class="eyes" d="M 1 -50 v 1 M 8 -50 v 1"/>
      <path
        class="mouth"
        d={if is_happy { "M 0 -44 q 4 5 8 0" } else { "M 2 -42.5 q 2.5 -1.5 5 0" }}
      />
      <path
        class="hat"
        fill={coats[(@number + 3) % coats.size]}
        d={outline(Hat.all[@number % Hat.all.size])}
      />
      if is_reading {
        <path class="newspaper" d="M 5 -56 l 13 3 l 13 -4 v 26 l -13 4 l -13 -3 z M 18 -53 v 26"/>
        <path
          class="newsprint"
          d="M 8 -50 l 7 2 m -7 4 l 7 2 m -7 4 l 7 2 M 21 -48 l 7 -2 m -7 8 l 7 -2 m -7 8 l 7 -2"
        />
      }
    </g>
  </g>
}

table outline(hat: Hat) -> Str {
  :bowler  => "M -15 -55 h 31 v -2 h -6 a 10 11 0 0 0 -20 0 h -5 z"
  :bun     => "M -12 -46 A 12 13 0 0 1 11 -56 Q -3 -58 -7 -46 z M -9 -58 a 6 6 0 1 1 1 -0.5"
  :cap     => "M -12 -54 q 0 -11 13 -10 q 9 1 10 7 l 8 2 z"
  :top_hat => "M -14 -56 h 28 v -2 h -5 l 1 -16 h -20 l 1 16 h -5 z"
  :bobble  => "M -12 -55 a 12 11 0 0 1 24 0 z M 0 -66 a 4 4 0 1 1 0.1 0"
  :sun_hat => "M -20 -53 q 20 -5 40 -2 l -10 -4 a 10 8 0 0 0 -20 1 z"
  :curls   => "M -9 -44 a 6 6 0 0 1 -4 -10 a 7 7 0 0 1 8 -9 a 7 7 0 0 1 12 1 a 5 5 0 0 1 4 7 q -17 -3 -20 11"
  :beret   => "M -16 -55 q 0 -10 16 -10 v -3 h 1 v 3 q 13 2 10 8 z"
}

pub view Suitcase() {
  <g class="suitcase">
    <path class="handle" d="M -21 -20 v -4 h 10 v 4"/>
    <rect x="-29" y="-20" width="26" height="18" rx="3"/>
    <path class="straps" d="M -23 -19 v 16 M -9 -19 v 16"/>
  </g>
}
