// Finding a way to a traveler, round the people and the steam in between.
import graph { Network }
import math { pi }
import ./crowd { contact, hair, walk_until_contact }
import ./hall
import ./scene { Bystander, Encounter, Scene }
import ./steam
import ./vector { Vector }

// People drift about, so a way leaves them room if it can, and otherwise squeezes by.
const margins = [20.0, 1.0]

// A way bends only at the corners of a polygon that's drawn round each obstacle.
const corner_count = 10

data Obstacle { center: Vector, radius: F64 }

// The bends of a way from these feet to the target, of which a straight way has none.
pub fn find(scene: Scene, from: Vector, target: Bystander) -> List<Vector>? {
  to = hall.nearest_on_floor(target.feet)
  vents = scene.vents.filter(vent => {
    vent.pressure != :quiet and not vent.threatens(from) and not vent.threatens(target.feet)
  })

  (to_avoid, arrival) = (Scene { ..scene, vents }, Encounter { who: target.who })
  if to_avoid.walk([from, to]) == arrival { return some([]) }

  people = scene.bystanders.filter(other => other.who != target.who)
  for margin in margins {
    obstacles = people.map(other => Obstacle { center: other.feet, radius: contact + margin })
      + vents.map(vent => Obstacle { center: vent.center, radius: steam.radius + margin })
    bends = search(obstacles, from, target.feet) else continue
    if to_avoid.walk([from] + bends + [to]) == arrival { return bends }
  }

  none
}

// Most of a crowd is nowhere near, so this reckons only with those who've blocked an earlier try.
fn search(obstacles: [Obstacle], from: Vector, target: Vector) -> List<Vector>? {
  var known = List<Obstacle>()
  loop {
    bends = try shortest(known, from, target)
    var line = [from] + bends
    line.push(meeting_point(line[line.size - 1], target))
    blocking = obstacles.filter(it => it.blocks_any(line))
    if blocking.is_empty() { return bends }
    known.append(blocking)
  }
}

fn shortest(obstacles: [Obstacle], from: Vector, target: Vector) -> List<Vector>? {
  corners = obstacles
    .flat_map(it => it.corners())
    .filter(corner => not obstacles.any(it => it.center.distance_to(corner) < it.radius))
  points = [from] + corners + [target]
  last = points.size - 1
  var edges = List<(Int, Int)>(), costs = List<u32>()
  for a in 0..last {
    for b in a + 1..=last {
      stop = if b == last { meeting_point(points[a], target) } else { points[b] }
      if obstacles.any(it => it.blocks(points[a], stop, from)) { continue }
      edges.push((a, b))

      // Each stretch costs a little extra, so that a way has no needless bends.
      costs.push(u32(points[a].distance_to(points[b]).to_int_clamped(0, 1_000_000) + 3))
    }
  }

  network = Network.undirected(points.size, edges) else panic("every edge joins two of the points")
  path = try network.shortest_path(0, last, costs)
  path.nodes[1..path.nodes.size - 1].map(node => points[node])
}

// The last stretch ends where it touches the target, whoever may be standing beyond them.
fn meeting_point(from: Vector, target: Vector) -> Vector {
  to = hall.nearest_on_floor(target)
  walk = walk_until_contact(from, to, target) else return to
  from + (to - from).unit() * max(walk, 0.0)
}

fn Obstacle.blocks_any(self, line: [Vector]) -> Bool {
  for i in 1..line.size {
    if @blocks(line[i - 1], line[i], line[0]) { return true }
  }

  false
}

// A walker who starts within the margin just mustn't get any nearer.
fn Obstacle.blocks(self, from: Vector, to: Vector, start: Vector) -> Bool {
  gap = @center.distance_to(@center.nearest_between(from, to))
  gap < @radius and gap < @center.distance_to(start) - hair
}

fn Obstacle.corners(self) -> List<Vector> {
  half_side = pi / F64(corner_count)
  reach = @radius / half_side.cos() + 0.1
  List.filled_by(corner_count, i => {
    angle = 2.0 * half_side * F64(i)
    hall.nearest_on_floor(@center + Vector { x: angle.cos(), y: angle.sin() } * reach)
  })
}
