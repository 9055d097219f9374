import ../rules/hall
import ../rules/vector { Vector }
import ./svg

pub type Tone = plain | good | bad

// A few words above a traveler's head, which slide along to stay in the picture.
pub view Bubble(feet: Vector, text: Str, tone: Tone) {
  live width = 22.0 + 8.2 * F64(text.char_count())
  live slide = overhang(@width, feet.x) - overhang(@width, hall.width - feet.x)

  <g transform="{svg.translate(feet)} translate(0 -70)">
    <g class="bubble" data-tone={tone.name}>
      <rect x={@slide - @width / 2.0} y="-35" width={@width} height="28" rx="10"/>
      <path d="M -7 -8.2 L 0 0 L 7 -8.2"/>
      <text x={@slide} y="-16">{text}</text>
    </g>
  </g>
}

// This allows for a phone, where bubble.css draws a bubble half as large again.
fn overhang(width: F64, room: F64) -> F64 { max(width / 2.0 - room / 1.5, 0.0) }
