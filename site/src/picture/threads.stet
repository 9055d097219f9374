// The threads, which lie on the floor and run from a bag's holder to its owner.
import ../game
import ../rules/tangle { Thread }
import ./svg

pub view Threads() {
  for thread in game.threads { <Strand thread={thread}/> }
}

view Strand(thread: Thread) {
  live curve = "M {svg.point(thread.from)} Q {svg.point(thread.bend)} {svg.point(thread.to)}"
  live direction = (thread.to - thread.from).degrees().to_fixed(0)

  <g
    class="thread"
    class.loose={thread.color is none}
    data-holder={game.station.name(thread.holder)}
    stroke={thread.color else tangle.twine}
  >
    <path class="yarn" d={@curve}/>
    <path class="twist" d={@curve}/>
    <ellipse class="knot" transform={svg.translate(thread.from)} rx="22" ry="9"/>
    <path
      class="arrow"
      transform="{svg.translate(thread.midpoint())} rotate({@direction})"
      d="M -7 -8 L 4 0 L -7 8"
    />
  </g>
}
