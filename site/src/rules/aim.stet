// Working out what the player is pointing at, and what a nudge there would do.
import ./crowd { walk_until_contact }
import ./hall
import ./loops { Effect }
import ./station { Station }
import ./vector { Vector }
import ./walker { Target }

// A traveler's position is at their feet, but people point at the middle.
const body_center = Vector { x: 0.0, y: -22.0 }

const reach = 54.0

pub fn traveler_at(station: Station, point: Vector) -> Int? {
  feet = point - body_center
  nearest = try station.in_sight().min_by(who => station.seen_at(who).distance_to(feet))
  if station.seen_at(nearest).distance_to(feet) <= reach { nearest } else { none }
}

pub fn target_at(station: Station, point: Vector) -> Target {
  who = traveler_at(station, point) else return :spot(hall.nearest_on_floor(point))
  :person(who)
}

pub fn end_of(station: Station, target: Target) -> Vector {
  match target {
    :spot(spot) => spot
    :person(who) => station.seen_at(who)
  }
}

pub type Forecast = clear | blocked(Int) | bump(Int, Effect)

// What a nudge would do if everyone else stood still, as far as the player can tell.
pub fn forecast(station: Station, who: Int, target: Target) -> Forecast {
  // "Splits a loop" and "Joins two loops" are true of the real bags, for the bump that's aimed.
  claim if result is :bump(other, effect) {
    target == :person(other) and loops.is_true_of(effect, station.tags(), who, other)
  }

  claim if result is :bump(other, effect) {
    loops.is_sure_if_known(effect, station.threads(), who, other)
  }

  (from, to) = (station.seen_at(who), end_of(station, target))
  var first: Int? = none, nearest = from.distance_to(to)
  for other in station.in_sight() {
    walk = walk_until_contact(from, to, station.seen_at(other)) else continue
    if walk < nearest { (first, nearest) = (other, walk) }
  }

  struck = first else return :clear
  if target != :person(struck) { return :blocked(struck) }
  :bump(struck, loops.effect_of_bump(station.threads(), who, struck))
}
