// The line that the player drags, and how it's tidied into the bends of a route.
import ./hall
import ./scene { Scene }
import ./smoothing
import ./vector { Vector }

// A pointer that comes back this near to the line rubs it out.
const rub_range = 20.0

// It rubs out at most this much more than it moved. That's too little to go round anyone, so a line
// may cross itself.
const rub_slack = 120.0

// A pointer is following a lane once it has come this far back along it, and ten times as far as it
// has strayed. Anything less may be a sharp turn.
const sure_retreat = 24.0

// While the pointer is this near to a lane that was shown, there's no need to watch a newer one.
const close_fit = 2.0

// A pointer that's jiggled on the spot would otherwise collect lanes without end.
const most_retreats = 50

// What's left of a lane that the pointer may be coming back along, and how much of it has gone.
data Retreat { lane: List<Vector>, distance: F64 = 0.0 }

// The lane that's shown runs from the walker's feet, and the hand's stroke from wherever they were
// pressed. The two can be far apart, and coming back along either rubs the line out.
pub type Sketch {
  pub readonly points: List<Vector>,
  retreats: List<Retreat> = [],
  // The stroke, for as long as `points` has the lane in its place.
  stroke: List<Vector>? = none,
} where not points.is_empty()

pub fn Sketch.new(start: Vector) -> Sketch { Sketch { points: [hall.nearest_on_floor(start)] } }

// `lane` is the route that was showing before this move, or is empty if none was.
pub fn Sketch.extend(edit self, pointer: Vector, lane: [Vector], scene: Scene) {
  (last, point) = (@points[@points.size - 1], hall.nearest_on_floor(pointer))
  if last == point { return }
  @points = extended(@points, point, scene)
  @stroke = @stroke.map(stroke => extended(stroke, point, scene))
  @follow_lanes(last, point, lane)

  if @retreats.first_where(it => it.is_sure(point)) is some(retreat)
      and is_shortcut(retreat.lane + [point], @points, retreat.lane[0], scene) {
    if @stroke is none { @stroke = @points }
    @points = retreat.lane + [point]
  } else if @stroke is some(stroke) and is_shortcut(stroke, @points, @points[0], scene) {
    (@points, @stroke) = (stroke, none)
  }
}

// The lane shifts as the pointer moves, and any move may be the first one back along it.
fn Sketch.follow_lanes(edit self, last: Vector, point: Vector, lane: [Vector]) {
  @retreats = @retreats.filter_map(it => it.follow(point))
  if @retreats.any(it => it.gap_to(point) <= close_fit) { return }
  if Retreat.along(lane, last)?.follow(point) is some(fresh) { @retreats.push(fresh) }
  if @retreats.size > most_retreats { _ = @retreats.remove(0) }
}

fn extended(line: [Vector], point: Vector, scene: Scene) -> List<Vector> {
  var longer = line + [point]
  rubbed = cuts(line, point).last().map(cut => cut.rest_of(line) + [point])
  if rubbed is some(shorter) and scene.is_harmless(shorter, longer) { longer = shorter }
  smoothing.thin(edit longer, scene)
  longer
}

// Whether one line would spare a walker at these feet a return trip that the other has. Unlike
// tidying, that may change whom they meet, since it's the hand that took the trip back.
fn is_shortcut(line: [Vector], other: [Vector], feet: Vector, scene: Scene) -> Bool {
  end = line[line.size - 1]
  (short, long) = (
    smoothing.from_feet(line, feet, end, none, scene),
    smoothing.from_feet(other, feet, end, none, scene),
  )
  length_of(short) + rub_range < length_of(long)
}

// A lane to a traveler goes on to their feet, so the pointer may start short of its end.
fn Retreat.along(lane: [Vector], pointer: Vector) -> Retreat? {
  [.., bend, end] = lane else return none
  Retreat { lane, distance: -pointer.nearest_between(bend, end).distance_to(end) }
}

// This is none if a move to that point leaves the lane.
fn Retreat.follow(self, point: Vector) -> Retreat? {
  nearest = cuts(@lane, point).min_by(cut => cut.foot.distance_to(point))
  lane = nearest?.rest_of(@lane) else @lane
  next = Retreat { lane, distance: @distance + length_of(@lane) - length_of(lane) }
  if next.gap_to(point) <= rub_range { next } else { none }
}

fn Retreat.is_sure(self, point: Vector) -> Bool {
  @distance >= max(sure_retreat, 10.0 * @gap_to(point))
}

fn Retreat.gap_to(self, point: Vector) -> F64 { point.distance_to(@lane[@lane.size - 1]) }

// A line's first points, and the point after those to which it's rubbed out.
data Cut { kept: Int, foot: Vector }

fn Cut.rest_of(self, line: [Vector]) -> List<Vector> { line[..@kept] + [@foot] }

// Each place at which a move from a line's end to this point comes back along it, the latest first.
fn cuts(line: [Vector], point: Vector) -> List<Cut> {
  var left = line[line.size - 1].distance_to(point) + rub_slack, found = List<Cut>()
  for i in reverse 1..line.size {
    (from, to) = (line[i - 1], line[i])
    foot = point.nearest_between(from, to)
    if foot != to and foot.distance_to(point) <= rub_range and foot.distance_to(to) <= left {
      found.push(Cut { kept: i, foot })
    }

    left -= from.distance_to(to)
    if left < 0.0 { break }
  }

  found
}

fn length_of(line: [Vector]) -> F64 {
  List.filled_by(line.size - 1, i => line[i].distance_to(line[i + 1])).sum()
}

// The bends of a route from the walker's feet to `end`, which is a spot or the target's feet.
pub fn Sketch.bends(self, feet: Vector, end: Vector, target: Int?, scene: Scene) -> List<Vector> {
  smoothing.bends(@points, feet, end, target, scene)
}
