import math { pi }
import random
import ./helpers { see_ada_off, spaced_out }
import ./station { Station, ada_has_her_own, pose, real_bags, set_plan }

test "someone with their own bag walks out of the steam when it starts to hiss" {
  spot = each((270.0, 410.0), (250.0, 470.0), (270.0, 504.0))
  var station = pose(ada_has_her_own([spot]), clock: 2s)
  _ = station.advance(1s)
  expect station.walker(0).position.distance_to(Vector { x: 270.0, y: 410.0 }) >= 95.0
  see_ada_off(edit station, 20ms)
}

test "two people standing near don't keep someone in hissing steam" {
  var station = pose(ada_has_her_own([(285.0, 435.0), (363.0, 418.0), (325.0, 504.0)]), clock: 2s)
  see_ada_off(edit station, each(20ms, 16_667us))
  expect real_bags(station)[0] == 0
}

// How far it is out of the steam by the best straight line that touches nobody, found by pacing out
// every third degree.
fn paces_to_safety(station: Station) -> F64? {
  others = station.in_sight()[1..].map(who => station.seen_at(who))
  lengths = List.filled_by(120, i => F64(i) * pi / 60.0).filter_map(angle => {
    for paces in 0..200 {
      feet = station.seen_at(0) + Vector { x: angle.cos(), y: angle.sin() } * F64(paces)
      if others.any(other => other.distance_to(feet) < 40.1) { break }
      if feet.distance_to(Vector { x: 270.0, y: 410.0 }) > 95.1 { return some(F64(paces)) }
    }

    none
  })

  lengths.min()
}

test "with a clear straight way out, and just time to walk it, Ada is out before it billows" (
  seed: u16,
) {
  set_time_limit(120s)
  var rng = random.new(seed)
  spots = spaced_out(List.filled_by(rng.between(4, 16), tried => {
    (angle, radius) = (2.0 * pi * rng.float(), rng.float() * if tried == 0 { 94.0 } else { 140.0 })
    (270.0 + radius * angle.cos(), 410.0 + radius * angle.sin())
  }))

  if spots.size < 3 { return }
  parts = ada_has_her_own(spots)
  paces = paces_to_safety(pose(parts)) else return

  // She walks at 105 a second, and has two steps of the clock to spare.
  var station = pose(parts, clock: 6s - 1ms * (paces / 0.105).ceil().to_int_clamped(0, 4000) - 40ms)
  if rng.chance(0.3) {
    set_plan(edit station, 0, :make_way(Vector { x: 270.0, y: 410.0 }))
  }

  frame = 1ms * rng.between(4, 20)
  while station.clock < 6.2s {
    expect station.advance(frame).is_empty() and station.is_sorted(0)
    feet = station.seen_at(0)
    expect spots[1..].all(((x, y)) => feet.distance_to(Vector { x, y }) > 39.999)
  }
}

test "someone who's hemmed in loses their thread to the steam, but keeps their bag" {
  parts = ada_has_her_own([
    (270.0, 410.0), (330.0, 410.0), (300.0, 462.0), (240.0, 462.0), (210.0, 410.0), (240.0, 358.0),
    (300.0, 358.0),
  ])

  var station = pose(parts, clock: 2s, two_leaves_in: 1m)
  _ = station.advance(3.9s)
  expect station.threads()[0] == 0
  _ = station.advance(0.2s)
  expect not station.is_in_sight(0) and station.threads()[0] is none and station.sorted_count() == 0
  _ = station.advance(4s)
  expect station.is_in_sight(0) and station.bump_count == 0
  expect station.peek(0) and station.is_sorted(0)
}
