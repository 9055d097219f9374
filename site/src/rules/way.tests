import random
import ./aim { Aim, Forecast, forecast, without_drawing }
import ./helpers { bumps, first_bumped, point, row, scattered, straight }
import ./hint
import ./station { Station, pose, tags_read }
import ./walker { Target }

fn to_cleo(station: Station) -> Aim { without_drawing(station, 0, :person(2)) }

test "a way goes straight if that's clear, however narrowly" {
  station = pose(tags_read([(280.0, 260.0), (480.0, 301.0), (680.0, 260.0), (721.0, 260.0)]))
  expect to_cleo(station) == Aim { route: straight(:person(2)) }
}

test "a spot is reached in a straight line, whoever is in the way" {
  end = Target.spot(point(600.0, 260.0))
  expect without_drawing(pose(tags_read(row)), 0, end) == Aim { route: straight(end) }
}

test "the hint's pair get round one in between, or a row of three, and swap with one bump" {
  var station =
    pose(tags_read(row + if each(false, true) { [(480.0, 200.0), (480.0, 320.0)] } else { [] }))
  expect hint.for_station(station) is :split(0, 2, _)
  aim = to_cleo(station)
  expect not aim.has_no_way and not aim.route.bends.is_empty()
  expect forecast(station, 0, aim.route).meeting == :bump(2, :splits)
  station.nudge(0, aim.route)
  expect bumps(station.advance(5s)) == [:bump(0, 2, :splits, [0, 2])]
}

test "with six round the target there's no way, and the walker goes straight" {
  turn = each(0.0, 15.0, 30.0)
  ring = List.filled_by(6, i => {
    angle = (F64(i) * 60.0 + turn).to_radians()
    (680.0 + 60.0 * angle.cos(), 260.0 + 60.0 * angle.sin())
  })

  station = pose(tags_read(row + ring))
  expect hint.for_station(station) is :split(0, 2, _)
  expect to_cleo(station) == Aim { route: straight(:person(2)), has_no_way: true }
  expect forecast(station, 0, to_cleo(station).route).meeting == :blocked(1)
  expect first_bumped(station, to_cleo(station).route, 20ms) == 1
}

test "on open floor there's a way round a row of three, at any angle and from right beside it" (
  seed: u16,
) {
  var rng = random.new(seed)
  angle = rng.float() * 2.0 * pi
  ahead = point(angle.cos(), angle.sin())
  aside = ahead.turned() * (40.0 + 45.0 * rng.float())
  (before, beyond) = (40.1 + 150.0 * rng.float().powi(3), 40.1 + 150.0 * rng.float().powi(3))
  offsets = [ahead * -before, Vector {}, ahead * beyond, aside, aside * -1.0]
  station = pose(tags_read(offsets.map(offset => (480.0 + offset.x, 365.0 + offset.y))))
  expect first_bumped(station, to_cleo(station).route, 20ms) == 2
}

test "a gap of 100 in a line from wall to wall is found" (seed: u16) {
  var rng = random.new(seed), spots: List<(F64, F64)> = []
  gap = 200.0 + 230.0 * rng.float()
  for i in 0..8 {
    for y in [gap - 60.0 * F64(i), gap + 100.0 + 60.0 * F64(i)] {
      if 150.0 <= y <= 600.0 { spots.push((480.0, y)) }
    }
  }

  spots.insert(0, (100.0 + 330.0 * rng.float(), 150.0 + 430.0 * rng.float()))
  spots.insert(2, (530.0 + 330.0 * rng.float(), 150.0 + 430.0 * rng.float()))
  station = pose(tags_read(spots))
  expect not to_cleo(station).has_no_way
}

test "a way keeps out of steam that's hissing or billowing, unless either end is in it" {
  for clock in [3s, 7s] {
    station = pose(tags_read([(174.0, 410.0), (800.0, 200.0), (366.0, 410.0)]), clock: clock)
    expect forecast(station, 0, to_cleo(station).route)
      == Forecast { meeting: :bump(2, :splits), steam: none }
  }

  for (clock, from, to) in [(0s, 100.0, 450.0), (3s, 180.0, 450.0), (3s, 100.0, 360.0)] {
    station = pose(tags_read([(from, 410.0), (800.0, 200.0), (to, 410.0)]), clock: clock)
    expect to_cleo(station) == Aim { route: straight(:person(2)) }
  }
}

test "a way is the same wherever in a cloud someone is hidden" {
  ways = [(270.0, 320.0), (270.0, 500.0), (180.0, 410.0)].map(hidden => {
    to_cleo(pose(tags_read([(100.0, 410.0), hidden, (450.0, 410.0)]), clock: 7s))
  })

  expect ways[0] == ways[1] and ways[0] == ways[2]
}

test "a way that's found reaches its target, and otherwise the straight line is blocked" (
  seed: u16,
) {
  var rng = random.new(seed)
  spots = scattered(edit rng, 24, rng.between(1, 40))
  station = pose(tags_read(spots))
  for other in 1..min(spots.size, 4) {
    aim = without_drawing(station, 0, :person(other))
    expect (first_bumped(station, aim.route, 20ms) == other) != aim.has_no_way
    expect aim.route.bends.all(bend => bend == hall.nearest_on_floor(bend))
  }
}
