// How someone who's going to their train gets out of the steam that's around them.
import ./contact { touching, walk_until_contact }
import ./steam { Vent }
import ./vector { Vector }

// A way keeps this much to spare, so that rounding can't leave it in the steam or touching someone.
const spare = 0.01

// A way ends this far from the vent, and passes people no nearer than `brushing`.
const rim = steam.radius + spare
const brushing = touching + spare

// From anywhere in a cloud, a point this far outward is well clear of it.
const well_out = steam.radius + 20.0

// `clear` is the end of the shortest straight way out that touches nobody. Someone who has no such
// way is `hemmed_in`, and can only shuffle toward that point and hope that a gap opens.
pub type WayOut = clear(exit: Vector) | hemmed_in(toward: Vector)

pub fn way_out(here: Vector, door: Vector, vent: Vent, people: [Vector]) -> WayOut {
  if nearest_exit(here, vent, people) is some(exit) { return :clear(exit) }
  outward = if here == vent.center { door - here } else { here - vent.center }
  :hemmed_in(here + outward.unit() * well_out)
}

// No cloud reaches a wall, so any point of the rim is on the floor.
fn nearest_exit(here: Vector, vent: Vent, people: [Vector]) -> Vector? {
  // A way is longer the more it turns from straight out, so the best is that or brushes by someone.
  outward = if here == vent.center { Vector { y: -1.0 } } else { here - vent.center }
  directions = [outward] + people.flat_map(feet => brushing_by(feet, here, vent))
  directions
    .map(direction => at_rim(here, direction.unit(), vent))
    .sorted_by(end => here.distance_to(end))
    .first_where(end => not people.any(feet => runs_into(feet, here, end)))
}

// The directions that pass someone on either side, and those that reach the rim just beside them.
fn brushing_by(feet: Vector, here: Vector, vent: Vent) -> List<Vector> {
  (gap, from_vent) = (here.distance_to(feet), vent.center.distance_to(feet))
  if from_vent > rim + brushing { return [] }
  sine = min(brushing / gap, 1.0)
  passing = either_side(feet - here, (1.0 - sine * sine).sqrt())
  if from_vent < rim - brushing { return passing }

  // This is the law of cosines, for the angle at the vent.
  cosine = (rim * rim + from_vent * from_vent - brushing * brushing) / (2.0 * rim * from_vent)
  passing
    + either_side(feet - vent.center, min(cosine, 1.0)).map(out => vent.center + out * rim - here)
}

// The two directions whose angle with this one has that cosine.
fn either_side(direction: Vector, cosine: F64) -> List<Vector> {
  (ahead, sine) = (direction.unit(), (1.0 - cosine * cosine).sqrt())
  [ahead * cosine + ahead.turned() * sine, ahead * cosine - ahead.turned() * sine]
}

fn at_rim(here: Vector, ahead: Vector, vent: Vent) -> Vector {
  (along, aside) = ((vent.center - here).dot(ahead), (vent.center - here).dot(ahead.turned()))
  here + ahead * (along + (rim * rim - aside * aside).sqrt())
}

fn runs_into(feet: Vector, from: Vector, to: Vector) -> Bool {
  walk_until_contact(from, to, feet) is some(walk) and walk < from.distance_to(to)
}
