// What the rules' tests share: spots to stand on, routes to walk, and the bumps that come of them.
// station.fakes poses a crowd.
import random { Rng }
import ./station { Event, Station }
import ./steam
import ./vector { Vector }
import ./walker { Route, Target }

pub fn point(x: F64, y: F64) -> Vector { Vector { x, y } }

pub const row: List<(F64, F64)> = [(280.0, 260.0), (480.0, 260.0), (680.0, 260.0)]

// These spots, without any that would touch an earlier one.
pub fn spaced_out(candidates: [(F64, F64)]) -> List<(F64, F64)> {
  var spots = List<(F64, F64)>()
  for (x, y) in candidates {
    if spots.all(other => (other.0 - x).hypot(other.1 - y) >= 40.0) { spots.push((x, y)) }
  }

  spots
}

// Spots for up to `count` travelers. On a coarse grid, many a line just touches someone.
pub fn scattered(edit rng: Rng, count: Size, grid: Int) -> List<(F64, F64)> {
  spaced_out(List.filled_by(count, _ => spot_on(edit rng, grid)))
}

// Some of these are just below the floor, where new passengers come into sight.
pub fn spot_on(edit rng: Rng, grid: Int) -> (F64, F64) {
  (F64(400 + grid * rng.below(400 / grid)), F64(620 - grid * rng.below(240 / grid)))
}

pub fn straight(end: Target) -> Route { Route { end } }

pub fn via(bends: [(F64, F64)], end: Target) -> Route {
  Route { bends: bends.map(((x, y)) => point(x, y)), end }
}

pub fn bumps(events: [Event]) -> List<Event> { events.filter(event => event is :bump(..)) }

// Whom Ada first bumps on this route, if anyone, when the clock goes in steps this long.
pub fn first_bumped(take station: Station, route: Route, frame: Duration) -> Int? {
  station.nudge(0, route)
  while station.walker(0).plan is :nudged(_) {
    if bumps(station.advance(frame)) is [:bump(_, other, _, _), ..] { return other }
  }

  none
}

// Runs the clock until Ada has boarded, and expects "Reunited" never to go down.
pub fn see_ada_off(edit station: Station, frame: Duration) {
  (count, start) = (station.sorted_count(), station.clock)
  while station.walker(0).is_here() {
    was_in_steam = steam.is_in_steam(station.walker(0).position, station.vents())
    expect bumps(station.advance(frame)).is_empty() and station.clock < start + 20s
    expect station.is_sorted(0) and station.sorted_count() == count
    expect was_in_steam or not steam.is_in_steam(station.walker(0).position, station.vents())
  }
}
