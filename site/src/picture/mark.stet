// A forecast as one small sign, which has a shape of its own as well as a color.
import icons { Icon }

// `blocked` has the name of whoever is in the way.
pub type Sign = splits | joins | blocked(Text) | unsure

const disc = "M -13 0 a 13 13 0 0 0 26 0 a 13 13 0 0 0 -26 0"
const diamond = "M 0 -13.5 L 13.5 0 L 0 13.5 L -13.5 0 z"
const square = "M -9.5 -9.5 h 19 v 19 h -19 z"

const cloud = "M 9 -5.2 a 5.6 5.6 0 0 1 0 10.4 a 5.6 5.6 0 0 1 -9 5.2 a 5.6 5.6 0 0 1 -9 -5.2 "
  + "a 5.6 5.6 0 0 1 0 -10.4 a 5.6 5.6 0 0 1 9 -5.2 a 5.6 5.6 0 0 1 9 5.2 z"

// Travelers keep 40 apart, and this is less than that across even on a phone, so no two overlap.
pub view Mark(sign: Sign, is_steamy: Bool = false) {
  <g class="mark" class.steamy={is_steamy}>
    match sign {
      :splits => <g class="splits">
        <path class="plate" d={if is_steamy { cloud } else { disc }}/>
        <g transform="translate(-8 -8)"><Icon name={icons.scissors} width="16" height="16"/></g>
      </g>
      :joins => <g class="joins">
        <path class="plate" d={if is_steamy { cloud } else { diamond }}/>
        <path class="glyph" d="M -5.5 0 h 11 M 0 -5.5 v 11"/>
      </g>
      :blocked(name) => <g class="blocked">
        <path class="plate" d={if is_steamy { cloud } else { square }}/>
        <text y="5.5">"{name.first_bytes(1)}"</text>
      </g>
      :unsure => if is_steamy { <path class="plate" d={cloud}/> }
    }
  </g>
}
