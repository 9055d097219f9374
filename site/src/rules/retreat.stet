// Noticing that the pointer is coming back along a lane that was shown.
//
// The lane shifts as the pointer moves, and any move may be the first one back along it. So the
// recent lanes are watched, each until the pointer leaves it.
import ./rubbing
import ./vector { Vector, length_of }

// The pointer is surely following a lane once it has come this far back along it, and `sure_ratio`
// times as far as it has strayed. Anything less may be a sharp turn.
const sure_distance = 24.0
const sure_ratio = 10.0

// While the pointer is this near to a lane that's watched, there's no need to watch a newer one.
const close_fit = 2.0

// A pointer that's jiggled on the spot would otherwise collect lanes without end.
const most_retreats = 50

// What's left of a lane that the pointer may be coming back along, and how much of it has gone.
data Retreat { lane: List<Vector>, distance: F64 }

// The lanes that are being watched, the oldest first.
pub type Retreats { watched: List<Retreat> = [] }

pub fn Retreats.new() -> Retreats { Retreats {} }

// Takes in a move of the pointer, and the lane that was showing before it.
pub fn Retreats.follow(edit self, from: Vector, to: Vector, lane: [Vector]) {
  @watched = @watched.filter_map(it => it.follow(to))
  if @watched.any(it => it.gap_to(to) <= close_fit) { return }
  if Retreat.along(lane, from)?.follow(to) is some(fresh) { @watched.push(fresh) }
  if @watched.size > most_retreats { _ = @watched.remove(0) }
}

// The line from the walker's feet to the pointer, by what's left of a lane that it's surely on.
pub fn Retreats.line_to(self, pointer: Vector) -> List<Vector>? {
  retreat = try @watched.first_where(it => it.is_sure(pointer))
  retreat.lane + [pointer]
}

// A lane to a traveler goes on to their feet, so the pointer may start short of its end. That
// stretch doesn't count as coming back.
fn Retreat.along(lane: [Vector], pointer: Vector) -> Retreat? {
  [.., bend, end] = lane else return none
  Retreat { lane, distance: -pointer.nearest_between(bend, end).distance_to(end) }
}

// This is none if a move to that point leaves the lane.
fn Retreat.follow(self, point: Vector) -> Retreat? {
  nearest = rubbing.cuts(@lane, point).min_by(cut => cut.end.distance_to(point))
  lane = nearest?.rest_of(@lane) else @lane
  next = Retreat { lane, distance: @distance + length_of(@lane) - length_of(lane) }
  if next.gap_to(point) <= rubbing.range { next } else { none }
}

fn Retreat.is_sure(self, point: Vector) -> Bool {
  @distance >= max(sure_distance, sure_ratio * @gap_to(point))
}

fn Retreat.gap_to(self, point: Vector) -> F64 { point.distance_to(@lane[@lane.size - 1]) }
