// Tidying a drawn line into the bends of a route. Every step only drops points, and none is taken
// if the straighter line would run into someone, or some steam, that the drawn one missed.
import ./scene { Scene }
import ./vector { Vector }

// A line that strays no farther than this from straight was meant to be straight.
const wobble = 12.0

// A bend this near to the spot where a line ends is the pointer's last twitch.
const twitch_range = 32.0

// People point at a traveler's body, which is up to this far from their feet.
const body_range = 76.0

// Beyond this many points, the least telling one makes room for the next, so that a long scribble
// costs no more than a short one.
const most_points = 200

// The bends of a route along these points, from the walker's feet to `end`, which is a spot or the
// target's feet.
pub fn bends(
  points: [Vector],
  feet: Vector,
  end: Vector,
  target: Int?,
  scene: Scene,
) -> List<Vector> {
  var line = from_feet(points, feet, end, target, scene)

  // The walker doesn't follow the pointer's last twitch, or its way over the target's body.
  near = if target is none { twitch_range } else { body_range }
  while line.size > 2
      and line[line.size - 2].distance_to(end) <= near
      and can_straighten(line[line.size - 3..], scene, target: target) {
    _ = line.remove(line.size - 2)
  }

  line[1..line.size - 1]
}

// The smoothed line, joined to the walker's feet and to its end.
pub fn from_feet(
  points: [Vector],
  feet: Vector,
  end: Vector,
  target: Int?,
  scene: Scene,
) -> List<Vector> {
  var line = [feet] + smoothed(points, target, scene) + [end]

  // The walker doesn't go back to where they were pressed, or to a bend that they've since passed.
  pressed = line[1]
  drift = feet.distance_to(pressed)
  while line.size > 2
      and max(line[1].distance_to(pressed), line[1].distance_to(feet)) <= drift + wobble
      and can_straighten(line[..3], scene, target: target) {
    _ = line.remove(1)
  }

  line
}

// Takes out the wobble. Each stretch goes as far along the line as it can.
fn smoothed(points: [Vector], target: Int?, scene: Scene) -> List<Vector> {
  var kept: List<Vector> = [points[0]], from = 0
  while from + 1 < points.size {
    var to = from + 1
    while to + 1 < points.size and is_nearly_straight(points[from..to + 2]) { to += 1 }
    while to > from + 1 and not can_straighten(points[from..to + 1], scene, target: target) {
      to -= 1
    }

    kept.push(points[to])
    from = to
  }

  kept
}

fn is_nearly_straight(line: [Vector]) -> Bool {
  (from, to) = (line[0], line[line.size - 1])
  line.all(point => point.distance_to(point.nearest_between(from, to)) <= wobble)
}

fn can_straighten(line: [Vector], scene: Scene, target: Int? = none) -> Bool {
  scene.is_harmless([line[0], line[line.size - 1]], line, target: target)
}

// Call this after each point that's added, to keep a line to about `most_points`.
pub fn thin(edit points: List<Vector>, scene: Scene) {
  if points.size <= most_points { return }
  corners = List.filled_by(points.size - 2, i => Int(i) + 1).sorted_by(i => detour_at(points, i))
  least = corners.first_where(i => can_straighten(points[i - 1..i + 2], scene)) else return
  _ = points.remove(least)
}

// How much longer the line is for passing through this one of its points.
fn detour_at(points: [Vector], i: Int) -> F64 {
  (before, corner, after) = (points[i - 1], points[i], points[i + 1])
  before.distance_to(corner) + corner.distance_to(after) - before.distance_to(after)
}
