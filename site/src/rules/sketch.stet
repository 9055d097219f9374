// The line that the player is dragging.
//
// The hand's stroke runs from wherever the traveler was pressed, and the lane that's shown is that
// stroke smoothed, from their feet. The two can be far apart, and coming back along either rubs the
// line out: rubbing.stet sees to the stroke, and retreat.stet to the lane.
import ./hall
import ./retreat { Retreats }
import ./rubbing
import ./scene { Scene }
import ./smoothing
import ./vector { Vector, length_of }

pub type Sketch {
  // Where the pointer has been, without what it has retraced.
  stroke: List<Vector>,
  // What was left of a lane that the pointer came back along, and where it has been since. It's
  // taken up when it spares the walker a return trip, and dropped when the stroke would.
  shortcut: List<Vector>? = none,
  retreats: Retreats = Retreats(),
} where not stroke.is_empty() and shortcut?.size != 0

pub fn Sketch.new(start: Vector) -> Sketch { Sketch { stroke: [hall.nearest_on_floor(start)] } }

// The points that the route is made from. The last is where the pointer is.
pub fn Sketch.points(self) -> [Vector] {
  if @shortcut is some(shortcut) { shortcut } else { @stroke }
}

// `lane` is the route that was showing before this move, or is empty if none was.
pub fn Sketch.extend(edit self, pointer: Vector, lane: [Vector], scene: Scene) {
  (from, to) = (@stroke[@stroke.size - 1], hall.nearest_on_floor(pointer))
  if from == to { return }
  @stroke = drawn_on(@stroke, to, scene)
  @shortcut = @shortcut.map(shortcut => drawn_on(shortcut, to, scene))
  @retreats.follow(from, to, lane)

  if @retreats.line_to(to) is some(line) and spares_a_trip(line, @points(), line[0], scene) {
    @shortcut = line
  } else if @shortcut is some(shortcut) and spares_a_trip(@stroke, shortcut, shortcut[0], scene) {
    // The hand was retracing its stroke after all.
    @shortcut = none
  }
}

fn drawn_on(line: [Vector], point: Vector, scene: Scene) -> List<Vector> {
  var drawn = rubbing.extended(line, point, scene)
  smoothing.thin(edit drawn, scene)
  drawn
}

// Whether one line would spare a walker at these feet a return trip that the other has. Unlike
// tidying, that may change whom they meet, since it's the hand that took the trip back.
fn spares_a_trip(line: [Vector], other: [Vector], feet: Vector, scene: Scene) -> Bool {
  end = line[line.size - 1]
  short = smoothing.from_feet(line, feet, end, none, scene)
  long = smoothing.from_feet(other, feet, end, none, scene)

  // A hand may stray this far as it comes back, so a smaller saving isn't a return trip.
  length_of(short) + rubbing.range < length_of(long)
}
