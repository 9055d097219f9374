// The vents in the floor, whose steam hides whoever stands in it.
import ./shift { Shift }
import ./vector { Vector }

pub const radius = 95.0

const cycle = 20s

pub type Pressure = quiet | hissing | billowing

pub data Vent { center: Vector, pressure: Pressure }

// The two vents take turns.
pub fn vents(shift: Shift, clock: Duration) -> List<Vent> {
  if shift is :dawn | :morning { return [] }
  [
    Vent { center: Vector { x: 270.0, y: 410.0 }, pressure: pressure_at(clock + cycle / 2) },
    Vent { center: Vector { x: 700.0, y: 360.0 }, pressure: pressure_at(clock) },
  ]
}

fn pressure_at(clock: Duration) -> Pressure {
  match clock.seconds() % cycle.seconds() {
    12..=15 => :hissing
    16..=19 => :billowing
    else => :quiet
  }
}

pub fn Vent.hides(self, point: Vector) -> Bool {
  @pressure == :billowing and @center.distance_to(point) < radius
}

// Whether this point is in steam that's hissing or billowing.
pub fn Vent.threatens(self, point: Vector) -> Bool {
  @pressure != :quiet and @center.distance_to(point) < radius
}

pub fn cloud_at(shift: Shift, clock: Duration, point: Vector) -> Vent? {
  vents(shift, clock).first_where(vent => vent.hides(point))
}
