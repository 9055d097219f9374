// Finding a way to a traveler, round the people and the steam in between.
import graph { Search, Step }
import math { pi }
import ./contact { hair, touching, walk_until_contact }
import ./hall
import ./scene { Bystander, Encounter, Scene }
import ./steam
import ./vector { Vector }

// People drift about, so a way leaves them room if it can, and otherwise squeezes by.
const margins = [20.0, 1.0]

// A way bends only at the corners of a polygon that's drawn round each obstacle.
const corner_count = 10

const half_side = pi / F64(corner_count)
const corner_reach = 1.0 / half_side.cos()

const directions: List<Vector> = List.filled_by(corner_count, i => {
  angle = 2.0 * half_side * F64(i)
  Vector { x: angle.cos(), y: angle.sin() }
})

// This is the sine of the angle at which a side leaves a corner, with a little to spare.
const steepest = half_side.sin() + 0.01

// Each stretch costs this much extra, so that a way has no needless bends.
const bend_cost = 3

data Obstacle { center: Vector, radius: F64 }

// `outward` is the corner's direction from its obstacle, or zero if any stretch may touch it.
data Corner { at: Vector, outward: Vector = Vector {} }

// The bends of a way from these feet to the target, of which a straight way has none.
pub fn find(scene: Scene, from: Vector, target: Bystander) -> List<Vector>? {
  to = hall.nearest_on_floor(target.feet)
  vents = scene.vents.filter(vent => {
    vent.pressure != :quiet and not vent.threatens(from) and not vent.threatens(target.feet)
  })

  (to_avoid, arrival) = (Scene { ..scene, vents }, Encounter { who: target.who })
  if to_avoid.walk([from, to]) == arrival { return some([]) }

  people = scene.bystanders.filter(other => other.who != target.who)
  for margin in margins {
    obstacles = people.map(other => Obstacle { center: other.feet, radius: touching + margin })
      + vents.map(vent => Obstacle { center: vent.center, radius: steam.radius + margin })
    bends = shortest(obstacles, from, target.feet) else continue
    if to_avoid.walk([from] + bends + [to]) == arrival { return bends }
  }

  none
}

// This runs for everyone in sight on each frame of an aim by the keys, so it has to be quick.
fn shortest(obstacles: [Obstacle], from: Vector, target: Vector) -> List<Vector>? {
  // A walker who starts within a margin just mustn't get any nearer.
  limits = obstacles.map(it => Obstacle {
    ..it,
    radius: min(it.radius, it.center.distance_to(from) - hair),
  })

  usable = obstacles
    .flat_map(it => it.corners())
    .filter(corner => not limits.any(it => it.covers(corner.at)))
  corners = [Corner { at: from }] + usable + [Corner { at: target }]
  last = corners.size - 1

  var search = Search(corners.size)
  search.start([Step { to: 0, cost: 0 }])
  while search.next() is some((here, so_far)) {
    if here == last {
      path = try search.paths.path(last)
      return path.nodes[1..path.nodes.size - 1].map(node => corners[node].at)
    }

    start = corners[here]
    for there, end in corners {
      is_inner = here != 0 and there != last
      if is_inner and not (start.is_grazed_toward(end.at) and end.is_grazed_toward(start.at)) {
        continue
      }

      cost = span(start.at, end.at) + bend_cost
      if search.paths.cost(there) is some(best) and best <= so_far + cost { continue }
      stop = if there == last { meeting_point(start.at, target) } else { end.at }
      if limits.any(it => it.blocks(start.at, stop)) { continue }
      _ = search.relax(Step { to: there, cost, heuristic: span(end.at, target) })
    }
  }

  none
}

fn span(from: Vector, to: Vector) -> u32 {
  u32(from.distance_to(to).to_int() else panic("it's on the floor"))
}

// The last stretch ends where it touches the target, whoever may be standing beyond them.
fn meeting_point(from: Vector, target: Vector) -> Vector {
  to = hall.nearest_on_floor(target)
  walk = walk_until_contact(from, to, target) else return to
  from + (to - from).unit() * max(walk, 0.0)
}

fn Obstacle.covers(self, point: Vector) -> Bool {
  (x, y) = (point.x - @center.x, point.y - @center.y)
  x * x + y * y < @radius * @radius
}

fn Obstacle.blocks(self, from: Vector, to: Vector) -> Bool {
  // Most of a crowd is nowhere near.
  if @center.x + @radius < min(from.x, to.x)
      or @center.x - @radius > max(from.x, to.x)
      or @center.y + @radius < min(from.y, to.y)
      or @center.y - @radius > max(from.y, to.y) {
    return false
  }

  @covers(@center.nearest_between(from, to))
}

fn Obstacle.corners(self) -> List<Corner> {
  directions.map(outward => {
    at = @center + outward * (@radius * corner_reach + 0.1)
    on_floor = hall.nearest_on_floor(at)
    if on_floor == at { Corner { at, outward } } else { Corner { at: on_floor } }
  })
}

// A shortest way only grazes a corner, and never points into its polygon or straight out of it.
fn Corner.is_grazed_toward(self, other: Vector) -> Bool {
  (x, y) = (other.x - @at.x, other.y - @at.y)
  out = x * @outward.x + y * @outward.y
  out * out <= (x * x + y * y) * steepest * steepest
}
