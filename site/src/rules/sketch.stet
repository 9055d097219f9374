// The line that the player drags, and how it's tidied into the bends of a route.
import ./hall
import ./scene { Scene }
import ./vector { Vector }

// A line that strays no farther than this from straight was meant to be straight.
const wobble = 12.0

// A pointer that comes back this near to the line rubs it out.
const rub_range = 20.0

// It rubs out at most this much more than it moved. That's too little to go round anyone, so a line
// may cross itself.
const rub_slack = 120.0

// Beyond this many points, the least telling one makes room for the next, so that a long scribble
// costs no more than a short one.
const most_points = 200

// People point at a traveler's body, which is up to this far from their feet.
const body_range = 76.0

pub type Sketch { pub readonly points: List<Vector> } where not points.is_empty()

pub fn Sketch.new(start: Vector) -> Sketch { Sketch { points: [hall.nearest_on_floor(start)] } }

pub fn Sketch.extend(edit self, pointer: Vector, scene: Scene) {
  point = hall.nearest_on_floor(pointer)
  if @points.last() == point { return }
  rubbed = @rubbed_back_to(point)
  @points.push(point)
  if rubbed is some(line) and is_harmless(line, @points, scene) { @points = line }
  if @points.size > most_points { @thin(scene) }
}

// What's left of the line if a move to this point comes back along it.
fn Sketch.rubbed_back_to(self, point: Vector) -> List<Vector>? {
  var left = @points[@points.size - 1].distance_to(point) + rub_slack
  var earliest: (Int, Vector)? = none
  for i in reverse 1..@points.size {
    (from, to) = (@points[i - 1], @points[i])
    foot = point.nearest_between(from, to)
    if foot != to and foot.distance_to(point) <= rub_range and foot.distance_to(to) <= left {
      earliest = (i, foot)
    }

    left -= from.distance_to(to)
    if left < 0.0 { break }
  }

  (kept, foot) = try earliest
  @points[..kept] + [foot, point]
}

fn Sketch.thin(edit self, scene: Scene) {
  corners = List.filled_by(@points.size - 2, i => Int(i) + 1).sorted_by(i => @detour_at(i))
  least = corners.first_where(i => can_straighten(@points[i - 1..i + 2], scene)) else return
  _ = @points.remove(least)
}

// How much longer the line is for passing through this one of its points.
fn Sketch.detour_at(self, i: Int) -> F64 {
  (before, corner, after) = (@points[i - 1], @points[i], @points[i + 1])
  before.distance_to(corner) + corner.distance_to(after) - before.distance_to(after)
}

// The bends of a route from the walker's feet to `end`, which is a spot or the target's feet.
pub fn Sketch.bends(self, feet: Vector, end: Vector, target: Int?, scene: Scene) -> List<Vector> {
  var line = [feet] + smoothed(@points, target, scene) + [end]

  // The walker doesn't go back to where they were pressed, or to a bend that they've since passed.
  pressed = line[1]
  drift = feet.distance_to(pressed)
  while line.size > 2
      and max(line[1].distance_to(pressed), line[1].distance_to(feet)) <= drift + wobble
      and can_straighten(line[..3], scene, target: target) {
    _ = line.remove(1)
  }

  // Nor do they follow the pointer's last twitch.
  near = if target is none { rub_range + wobble } else { body_range }
  while line.size > 2
      and line[line.size - 2].distance_to(end) <= near
      and can_straighten(line[line.size - 3..], scene, target: target) {
    _ = line.remove(line.size - 2)
  }

  line[1..line.size - 1]
}

// Each stretch goes as far along the line as it can.
fn smoothed(points: [Vector], target: Int?, scene: Scene) -> List<Vector> {
  var kept: List<Vector> = [points[0]], from = 0
  while from + 1 < points.size {
    var to = from + 1
    while to + 1 < points.size and is_nearly_straight(points[from..to + 2]) { to += 1 }
    while to > from + 1 and not can_straighten(points[from..to + 1], scene, target: target) {
      to -= 1
    }

    kept.push(points[to])
    from = to
  }

  kept
}

fn is_nearly_straight(line: [Vector]) -> Bool {
  (from, to) = (line[0], line[line.size - 1])
  line.all(point => point.distance_to(point.nearest_between(from, to)) <= wobble)
}

fn can_straighten(line: [Vector], scene: Scene, target: Int? = none) -> Bool {
  is_harmless([line[0], line[line.size - 1]], line, scene, target: target)
}

// Tidying may take a line clear of a bystander or the steam, but never into one.
fn is_harmless(tidied: [Vector], drawn: [Vector], scene: Scene, target: Int? = none) -> Bool {
  (after, before) = (scene.walk(tidied), scene.walk(drawn))
  was_blocked = before.who is not none and before.who != target
  (after.who == before.who or (was_blocked and (after.who is none or after.who == target)))
    and (after.steam is none or before.steam is not none)
}
