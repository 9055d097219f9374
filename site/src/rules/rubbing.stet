// Rubbing a line out by retracing it.
import ./scene { Scene }
import ./vector { Vector }

// A pointer that comes back this near to a line rubs it out.
pub const range = 20.0

// It rubs out at most this much more than it moved. That's too little to go round anyone, so a line
// may cross itself.
const slack = 120.0

// The line once the pointer has moved from its end to this point, without whatever that retraced.
pub fn extended(line: [Vector], point: Vector, scene: Scene) -> List<Vector> {
  longer = line + [point]
  earliest = cuts(line, point).last() else return longer
  shorter = earliest.rest_of(line) + [point]

  // What looks like retracing may be a tight turn round someone, or round the steam.
  if scene.is_harmless(shorter, longer) { shorter } else { longer }
}

// A line is rubbed out back to `end`, which comes after its first `kept` points.
pub data Cut { kept: Int, end: Vector }

pub fn Cut.rest_of(self, line: [Vector]) -> List<Vector> { line[..@kept] + [@end] }

// Each place at which a move from a line's end to this point comes back along it, the latest first.
pub fn cuts(line: [Vector], point: Vector) -> List<Cut> {
  var left = line[line.size - 1].distance_to(point) + slack, found = List<Cut>()
  for i in reverse 1..line.size {
    (from, to) = (line[i - 1], line[i])
    nearest = point.nearest_between(from, to)
    if nearest != to and nearest.distance_to(point) <= range and nearest.distance_to(to) <= left {
      found.push(Cut { kept: i, end: nearest })
    }

    left -= from.distance_to(to)
    if left < 0.0 { break }
  }

  found
}
