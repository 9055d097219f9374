// The vents in the floor, whose steam hides whoever stands in it.
import ./shift { Shift }
import ./vector { Vector }

pub const radius = 95.0

// Those who go round the steam pass this far from its vent.
const passing_radius = radius + 20.0

const cycle = 20s

pub type Pressure = quiet | hissing | billowing

pub data Vent { center: Vector, pressure: Pressure }

// The two vents take turns.
pub fn vents(shift: Shift, clock: Duration) -> List<Vent> {
  if shift is :dawn | :morning { return [] }
  [
    Vent { center: Vector { x: 270.0, y: 410.0 }, pressure: pressure_at(clock + cycle / 2) },
    Vent { center: Vector { x: 700.0, y: 360.0 }, pressure: pressure_at(clock) },
  ]
}

fn pressure_at(clock: Duration) -> Pressure {
  match clock.seconds() % cycle.seconds() {
    12..=15 => :hissing
    16..=19 => :billowing
    else => :quiet
  }
}

pub fn Vent.hides(self, point: Vector) -> Bool {
  @pressure == :billowing and @center.distance_to(point) < radius
}

// Whether this point is in steam that's hissing or billowing.
pub fn Vent.threatens(self, point: Vector) -> Bool {
  @pressure != :quiet and @center.distance_to(point) < radius
}

pub fn cloud_at(shift: Shift, clock: Duration, point: Vector) -> Vent? {
  vents(shift, clock).first_where(vent => vent.hides(point))
}

pub fn is_in_steam(point: Vector, vents: [Vent]) -> Bool {
  vents.any(vent => vent.threatens(point))
}

// Where to head for now, so as to go round the steam. This is for someone who's outside it, and
// escape.stet is for someone who's in it.
pub fn detour(here: Vector, goal: Vector, vents: [Vent]) -> Vector {
  for vent in vents {
    if vent.pressure == :quiet { continue }
    nearest = vent.center.nearest_between(here, goal)
    if nearest == here or nearest.distance_to(vent.center) >= passing_radius { continue }

    // This is the tangent on the goal's side.
    outward = (here - vent.center).unit()
    aside = outward.turned() * (if outward.turned().dot(goal - here) >= 0.0 { 1.0 } else { -1.0 })
    sine = min(passing_radius / here.distance_to(vent.center), 1.0)
    return here + (aside * sine - outward * (1.0 - sine * sine).sqrt()) * passing_radius
  }

  goal
}
