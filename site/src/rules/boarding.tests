import random
import ./helpers { bumps, see_ada_off, spaced_out, straight }
import ./station { Part, ada_has_her_own, pose, set_plan, swap_in_secret, tags_read }
import ./timetable { Platform }

// A station needs two travelers, so a party of one has a second who has left.
fn with_own_bags(party: [((F64, F64), Platform)]) -> List<Part> {
  List.filled_by(max(party.size, 2), who => match party.get(who) {
    some((at, platform)) => Part { at, holds: who, is_read: true, platform }
    none => Part { at: none, holds: who }
  })
}

test "three whose ways to their trains cross don't block each other for good" {
  parts = with_own_bags([((472.4, 150.0), :four), ((486.3, 195.9), :two), ((438.2, 186.8), :three)])
  var station = pose(parts, shift: :morning)
  expect station.advance(10s).is_empty() and station.is_deserted()
}

test "two who meet along the wall don't block each other for good, on a fast screen" {
  parts = with_own_bags([((842.0, 150.0), :three), ((788.0, 150.0), :four)])
  var station = pose(parts, shift: :morning)
  for _ in 0..5000 { expect station.advance(2ms).is_empty() }
  expect station.is_deserted()
}

test "however they're huddled, those who have their own bags all board without a bump" (seed: u16) {
  set_time_limit(120s)
  var rng = random.new(seed)
  corner = Vector { x: F64(rng.between(0, 800)), y: F64(rng.between(110, 300)) }
  spots = spaced_out(List.filled_by(12, _ => {
    spot = hall.nearest_on_floor(corner + Vector { x: rng.float(), y: rng.float() } * 140.0)
    (spot.x, spot.y)
  }))

  party = spots[..min(spots.size, 6)].map(spot => (spot, Platform.all[rng.below(4)]))
  var station = pose(with_own_bags(party), shift: :morning, seed: seed)

  // It takes eight seconds to cross an empty hall.
  frame = 1ms * rng.between(2, 20)
  while not station.is_deserted() {
    expect station.advance(frame).is_empty() and station.clock < 20s
  }
}

test "someone with their own bag goes round the steam to their train" {
  // The vent is just between this spot and her door.
  var station = pose(ada_has_her_own([(215.0, 569.0)]), clock: each(2s, 5.5s, 6s))
  see_ada_off(edit station, each(2ms, 20ms))
  expect station.clock < 12s
}

test "someone with their own bag doesn't step into the steam to get past people who stand about" (
  seed: u16,
) {
  set_time_limit(120s)
  var rng = random.new(seed)
  spots =
    spaced_out(List.filled_by(6, _ => (130.0 + 280.0 * rng.float(), 300.0 + 280.0 * rng.float())))

  // This gives Ada and Cleo their own bags, so both set off.
  var station = pose(tags_read(spots), clock: 2s)
  swap_in_secret(edit station, 0, 2)
  for who in 1..spots.size {
    set_plan(edit station, who, :rest(1ms * rng.between(0, 8000)))
  }

  see_ada_off(edit station, 1ms * rng.between(8, 20))
}

test "an apology doesn't carry someone's own bag back into a cloud" {
  var station = pose(tags_read([(370.0, 410.0), (800.0, 200.0), (412.0, 410.0)]), clock: 6s)
  station.nudge(2, straight(:person(0)))
  expect bumps(station.advance(20ms)) == [:bump(2, 0, :splits, [2, 0])]
  see_ada_off(edit station, 20ms)
}

test "at their whistle, someone with their own bag runs straight through the steam" {
  var station = pose(ada_has_her_own([(215.0, 569.0)]), clock: 6s, two_leaves_in: 10ms)
  _ = station.advance(2.1s)
  expect not station.walker(0).is_here() and station.threads()[0] is none
}
