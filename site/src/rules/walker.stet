// One traveler's feet: where they are, and where they're going.
import ./hall
import ./timetable { Platform }
import ./vector { Vector }

pub type Target = spot(Vector) | person(Int)

// The bends stay where they are, so only the last stretch follows a traveler who moves.
pub data Route { bends: List<Vector> = [], end: Target }

// A walker who dodges tries to go round anyone in the way. movement.stet has what each plan does.
pub table Plan     | speed: F64 | dodges: Bool {
  rest(Duration)   | 0.0        | false
  enter(Vector)    | 95.0       | true
  stroll(Vector)   | 30.0       | true
  drift(Vector)    | 38.0       | false
  nudged(Route)    | 190.0      | false
  board            | 105.0      | true
  make_way(Vector) | 105.0      | false
  run              | 230.0      | true
  gone             | 0.0        | false
}

pub const apology_time = 900ms

pub data Walker {
  position: Vector,
  platform: Platform,
  // Someone who's reading a newspaper drifts about without looking.
  is_reading: Bool = false,
  plan: Plan = :rest(0s),
  // After a bump they apologize, and step back along `recoil` while they do.
  apology_left: Duration = 0s,
  recoil: Vector = Vector {},
  faces_left: Bool = false,
}

pub fn Walker.is_here(self) -> Bool { @plan is not :gone }
pub fn Walker.is_leaving(self) -> Bool { @plan is :run | :gone }
pub fn Walker.is_boarding(self) -> Bool { @plan is :board | :make_way(_) }
pub fn Walker.is_apologizing(self) -> Bool { @apology_left > 0s }
pub fn Walker.is_walking(self) -> Bool { @plan.speed > 0.0 and not @is_apologizing() }

pub fn Walker.door(self) -> Vector { hall.door(@platform) }
pub fn Walker.is_in_doorway(self) -> Bool { hall.is_in_doorway(@position, @platform) }

pub fn Walker.is_following(self, other: Int) -> Bool {
  @plan is :nudged(route) and route.end == :person(other)
}

pub fn Walker.face(edit self, heading: Vector) {
  if heading.x.abs() > 0.2 { @faces_left = heading.x < 0.0 }
}

// A bump makes someone forget where they were going, unless their train is leaving.
pub fn Walker.apologize_to(edit self, other: Vector) {
  @apology_left = apology_time
  @recoil = (@position - other).unit()
  @faces_left = other.x < @position.x
  if not @is_leaving() { @plan = :rest(1.5s) }
}
