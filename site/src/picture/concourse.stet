// The whole picture, from the back wall forward.
import ../game
import ../rules/hall
import ./figure { Figure }
import ./scenery
import ./svg

pub view Concourse() {
  live back_to_front = game.station.in_sight().sorted_by(who => game.station.walker(who).position.y)

  <svg
    class="concourse"
    viewBox="0 0 {hall.width} {hall.height}"
    role="group"
    aria-label="The concourse"
  >
    <scenery.Hall/>
    for who in @back_to_front { <Traveler who={who}/> }
    for who in game.station.in_sight() { <NamePlate who={who}/> }
    <scenery.Steam/>
  </svg>
}

view Traveler(who: Int) {
  live walker = game.station.walker(who)

  <g
    class="traveler"
    class.walking={@walker.is_walking()}
    class.hurrying={@walker.plan.speed > 50.0}
    class.bowing={@walker.is_apologizing()}
    data-name={game.station.name(who)}
    transform={svg.translate(@walker.position)}
  >
    <ellipse class="shadow" rx="20" ry="7"/>
    <g transform={if @walker.faces_left { "scale(-1 1)" } else { "scale(1 1)" }}>
      <Figure
        character={game.station.cast[who]}
        is_reading={@walker.is_reading}
        is_happy={game.station.is_sorted(who)}
      />
      <figure.Suitcase/>
    </g>
  </g>
}

view NamePlate(who: Int) {
  live name = game.station.name(who)
  live width = 32.0 + 8.0 * F64(@name.size)

  <g transform={svg.translate(game.station.walker(who).position)}>
    <g class="name-plate">
      <rect x={-@width / 2.0} y="11" width={@width} height="19" rx="9.5"/>
      <circle cx={9.5 - @width / 2.0} cy="20.5" r="9.5"/>
      <text class="platform" x={9.5 - @width / 2.0} y="25">
        "{game.station.walker(who).platform.number()}"
      </text>
      <text x="8" y="25">{@name}</text>
    </g>
  </g>
}
