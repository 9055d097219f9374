// Working out what the player is pointing at.
import ./station { Station }
import ./vector { Vector }

// A traveler's position is at their feet, but people point at the middle.
const body_center = Vector { x: 0.0, y: -22.0 }

const reach = 54.0

pub fn traveler_at(station: Station, point: Vector) -> Int? {
  feet = point - body_center
  nearest = try station.in_sight().min_by(who => station.seen_at(who).distance_to(feet))
  if station.seen_at(nearest).distance_to(feet) <= reach { nearest } else { none }
}
