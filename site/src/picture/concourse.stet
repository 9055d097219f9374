// The whole picture, from the back wall forward. A tag that has been read goes over the name
// plates, and a forecast goes over everything.
//
// The game relies on one label, `data-who`, which has a traveler's number. It's on each piece that
// can be pointed at, and pointing.stet reads it, along with the classes `concourse` and
// `prospects`.
//
// The other labels for travelers have a name, and are only for tests: `data-name` is on a figure,
// `data-carrier` on a tag, `data-holder` on a thread and `data-over` on a mark.
import ../commentary
import ../controls
import ../game
import ../rules/hall
import ../rules/tangle
import ../rules/vector { Vector }
import ./bubble { Bubble }
import ./figure { Figure }
import ./guides
import ./scenery
import ./svg
import ./threads { Threads }

pub view Concourse() {
  live back_to_front =
    game.station.clear_of_steam().sorted_by(who => game.station.walker(who).position.y)

  <svg
    class="concourse"
    class.playing={game.phase == :playing}
    class.pointing={game.phase == :playing and controls.target is some(:person(_))}
    class.aiming={controls.aiming is not none}
    viewBox="0 0 {hall.width} {hall.height}"
    role="group"
    aria-label="The concourse"
    on.pointerdown={controls.pointer_down(event)}
    on.pointermove={controls.pointer_move(event)}
    on.pointerup={controls.pointer_up(event)}
    on.pointercancel={controls.cancel()}
    on.pointerleave={controls.forget_pointer()}
  >
    <scenery.Hall/>
    <Threads/>
    <scenery.Steam/>
    <guides.Paths/>
    for who in @back_to_front {
      <Traveler who={who}/>
      if game.station.threads()[who] is none { <Tag who={who}/> }
    }
    for who in game.station.in_sight() { <NamePlate who={who}/> }
    for who in @back_to_front {
      if game.station.threads()[who] is not none { <Tag who={who}/> }
    }
    <g class="remarks" aria-hidden="true">
      for remark in commentary.current_remarks {
        <Bubble feet={game.station.seen_at(remark.who)} text={remark.text} tone={remark.tone}/>
      }
    </g>
    <guides.Prospects/>
    <guides.Outlook/>
  </svg>
}

view Traveler(who: Int) {
  live walker = game.station.walker(who)

  <g
    class="traveler"
    class.walking={@walker.is_walking()}
    class.hurrying={@walker.plan.speed > 50.0}
    class.bowing={@walker.is_apologizing()}
    data-name={game.station.name(who)}
    transform={svg.translate(@walker.position)}
  >
    <ellipse class="shadow" rx="20" ry="7"/>
    <g data-who={who} transform={if @walker.faces_left { "scale(-1 1)" } else { "scale(1 1)" }}>
      <Figure
        character={game.station.cast[who]}
        is_reading={@walker.is_reading}
        is_happy={game.station.is_sorted(who)}
      />
      <figure.Suitcase/>
    </g>
  </g>
}

// The tag on a traveler's bag has its owner's initial, once that's known.
view Tag(who: Int) {
  live walker = game.station.walker(who)
  live offset = Vector { x: if @walker.faces_left { 30.0 } else { -30.0 }, y: -24.0 }
  live owner = game.station.threads()[who]
  live color = game.threads.first_where(thread => thread.holder == who)?.color else tangle.twine

  <g data-carrier={game.station.name(who)} transform={svg.translate(@walker.position + @offset)}>
    <g class="tag" data-who={who} class.unread={@owner is none} class.own={@owner == who}>
      <path fill={@color} d="M -9 10 V -7 L -4 -12 H 4 L 9 -7 V 10 z"/>
      <text y="5">
        match @owner {
          none => "?"
          some(owner) if owner == who => "✓"
          some(owner) => "{game.station.name(owner).first_bytes(1)}"
        }
      </text>
    </g>
  </g>
}

view NamePlate(who: Int) {
  live name = game.station.name(who)
  live width = 32.0 + 8.0 * F64(@name.size)

  <g transform={svg.translate(game.station.walker(who).position)}>
    <g class="name-plate" data-who={who} class.urgent={game.station.is_urgent(who)}>
      <rect x={-@width / 2.0} y="11" width={@width} height="19" rx="9.5"/>
      <circle cx={9.5 - @width / 2.0} cy="20.5" r="9.5"/>
      <text class="platform" x={9.5 - @width / 2.0} y="25">
        "{game.station.walker(who).platform.number()}"
      </text>
      <text x="8" y="25">{@name}</text>
    </g>
  </g>
}
