import random
import ./helpers { bumps, first_bumped, point, row, scattered, spot_on, straight, via }
import ./station { Part, pose, set_plan, tags_read }

test "a forecast names whoever would be hit" {
  var station = Station(:dawn, 1, :in_order)
  (from, to) = (station.seen_at(0), station.seen_at(1))
  expect forecast(station, 0, straight(:person(0))).meeting == :clear
  expect forecast(station, 0, straight(:spot((from + to) / 2.0))).meeting == :clear
  expect forecast(station, 0, straight(:spot(to + (to - from).unit()))).meeting == :blocked(1)
  expect forecast(station, 0, straight(:person(1))).meeting == :bump(1, :unsure)
  _ = station.peek(0)
  expect forecast(station, 0, straight(:person(1))).meeting == :bump(1, :splits)
}

fn over_bruno() -> Route {
  via([(380.0, 170.0), (480.0, 160.0), (580.0, 170.0)], :person(2))
}

test "a straight route meets whoever is in the middle, and one that bends passes them" {
  var station = pose(tags_read(row))
  expect forecast(station, 0, straight(:person(2))).meeting == :blocked(1)
  expect forecast(station, 0, over_bruno()).meeting == :bump(2, :splits)
  station.nudge(0, over_bruno())
  expect bumps(station.advance(3s)) == [:bump(0, 2, :splits, [0, 2])]
  expect station.threads()[..3] == [0, 3, 2]
}

test "a route is walked at 190 a second however often it bends, and ends just at its spot" {
  var station = pose(tags_read([(100.0, 200.0)]))
  stairs = List.filled_by(380, i => (101.0 + F64(i / 2), 200.0 + F64((i + 1) / 2)))
  station.nudge(0, via(stairs, :spot(point(290.0, 400.0))))
  _ = station.advance(1s)
  expect station.seen_at(0).distance_to(point(195.0, 295.0)) < 0.001
  _ = station.advance(1.1s)
  expect station.seen_at(0) == point(290.0, 400.0) and station.walker(0).plan is :rest(_)
}

test "only the last stretch follows a traveler who moves" {
  var station = pose(tags_read(row))
  station.nudge(0, over_bruno())
  station.nudge(2, straight(:spot(point(800.0, 260.0))))
  _ = station.advance(1s)
  expect station.walker(0).plan is :nudged(route)
    and line_of(station, 0, route)[1..]
      == [point(480.0, 160.0), point(580.0, 170.0), point(800.0, 260.0)]
  expect bumps(station.advance(2s)) == [:bump(0, 2, :splits, [0, 2])]
}

test "a reader who drifts across a route ends it" {
  var station = pose(tags_read(row + [(480.0, 150.0)]))
  station.nudge(0, over_bruno())
  set_plan(edit station, 3, :drift(point(300.0, 200.0)))
  expect bumps(station.advance(1s)) is [:bump(a, b, _, _)] and [a, b].sorted() == [0, 3]
  expect station.walker(0).plan is :rest(_) and station.threads() == [1, 3, 0, 2]
}

test "a whistle ends a route, and a new nudge replaces one" {
  var station = pose(tags_read(row))
  _ = station.advance(39s)
  station.nudge(0, over_bruno())
  _ = station.advance(100ms)
  station.nudge(0, via([(100.0, 200.0)], :spot(point(100.0, 500.0))))
  _ = station.advance(800ms)
  expect station.walker(0).plan == :nudged(via([(100.0, 200.0)], :spot(point(100.0, 500.0))))
  _ = station.advance(120ms)
  expect station.walker(0).plan is :run
}

// Sends Ada to Bruno as two taps would. Expects her to follow him for just as long as he's here,
// and then to stand where she is.
fn see_bruno_go(edit station: Station, frame: Duration) {
  station.nudge(0, without_drawing(station, 0, :person(1)).route)
  while station.walker(1).is_here() {
    expect station.walker(0).plan is :nudged(_)
    expect bumps(station.advance(frame)).is_empty()
  }

  stop = station.seen_at(0)
  expect station.walker(0).plan is :rest(_)
  expect station.advance(1.4s).is_empty() and station.seen_at(0) == stop
}

test "a route to a traveler ends when their train takes them, and not while they run" {
  var station = pose(
    [
      Part { at: (880.0, 560.0), holds: 1, is_read: true, platform: :four },
      Part { at: (360.0, 260.0), holds: 0, is_read: true },
      Part { at: (440.0, 215.0), holds: 3, is_read: true, platform: :four },
      Part { at: (100.0, 560.0), holds: 2, is_read: true, platform: :four },
    ],
    two_leaves_in: 1s,
  )

  see_bruno_go(edit station, each(20ms, 16_667us))
  expect 2.8s < station.clock < 2.9s
  expect station.advance(5s - station.clock).is_empty() and station.threads() == [1, 0, 3, 2]
}

test "a route to a traveler ends when they board early with their own bag" {
  var station = pose(
    [
      Part { at: (880.0, 560.0), holds: 2 },
      Part { at: (360.0, 260.0), holds: 1, is_read: true },
      Part { at: none, holds: 0 },
    ],
    two_leaves_in: 1m,
  )

  see_bruno_go(edit station, each(20ms, 16_667us))
  expect station.seen_at(0).distance_to(hall.door(:two)) > 400.0
}

test "two routes to one traveler both end in the step that takes him through his door" {
  var station = pose(
    [
      Part { at: (880.0, 560.0), holds: 2 },
      Part { at: (360.0, 260.0), holds: 1, is_read: true },
      Part { at: (60.0, 560.0), holds: 0 },
    ],
    two_leaves_in: 1m,
  )

  for who in [0, 2] {
    station.nudge(who, without_drawing(station, who, :person(1)).route)
  }

  while station.walker(1).is_here() {
    expect [0, 2].all(who => station.walker(who).is_following(1))
    expect station.advance(20ms).is_empty()
  }

  expect 0.9s < station.clock < 1.1s and [0, 2].all(who => station.walker(who).plan is :rest(_))
  expect station.seen_at(0).distance_to(point(726.0, 455.0)) < 1.0
  expect station.seen_at(2).distance_to(point(177.0, 420.0)) < 1.0
}

test "a route that's given during an apology starts from where it was drawn" {
  var station = pose(tags_read([(400.0, 260.0), (442.0, 260.0), (345.0, 180.0)]))
  station.nudge(0, straight(:person(1)))
  expect bumps(station.advance(20ms)).size == 1

  // If she stepped back first, this would take her into Cleo.
  past_cleo = straight(:spot(point(386.0, 150.0)))
  expect forecast(station, 0, past_cleo).meeting == :clear
  station.nudge(0, past_cleo)
  expect station.advance(2s).is_empty() and station.seen_at(0) == point(386.0, 150.0)
}

test "if everyone else stands still, any route first meets just whom the forecast named" (
  seed: u16,
) {
  var rng = random.new(seed)
  for grid in [1, 10, 20, 40] {
    spots = scattered(edit rng, rng.between(2, 7), grid)
    station = pose(tags_read(spots))
    stops = List.filled_by(rng.between(1, 5), _ => spot_on(edit rng, grid))
    other = rng.below(spots.size)
    end: Target = if other == 0 { :spot(point(stops[0].0, stops[0].1)) } else { :person(other) }
    route = via(stops[1..], end)
    named = match forecast(station, 0, route).meeting {
      :blocked(who) | :bump(who, _) => some(who)
      :clear => none
    }

    expect first_bumped(station, route, 1ms * rng.between(4, 20)) == named
  }
}

test "a forecast warns of steam that's hissing or billowing, if the route gets there first" {
  for (clock, is_steaming) in [(1.9s, false), (2s, true), (9.9s, true), (10s, false)] {
    station = pose(tags_read([(100.0, 410.0), (100.0, 250.0), (450.0, 410.0)]), clock: clock)
    through = forecast(station, 0, straight(:person(2)))
    expect through.meeting == :bump(2, :splits) and (through.steam is not none) == is_steaming
    expect forecast(station, 0, via([(100.0, 280.0), (270.0, 410.0)], :person(2)))
      == Forecast { meeting: :blocked(1), steam: none }

    // The cloud's edge is at 505.
    for y in [504.0, 506.0] {
      skirting = forecast(station, 0, via([(100.0, y), (450.0, y)], :person(2)))
      expect (skirting.steam is not none) == (is_steaming and y < 505.0)
    }
  }
}

test "a bump at the edge of hissing steam has no warning if the walker stays outside" {
  station = pose(tags_read([(100.0, 410.0), (each(210.0, 220.0), 410.0)]), clock: 3s)
  warning = forecast(station, 0, straight(:person(1))).steam
  expect (warning is none) == (station.seen_at(1).x == 210.0)
}

test "a route through a cloud names nobody in it, and takes the walker's thread" {
  var station = pose(tags_read([(100.0, 410.0), each((270.0, 340.0), (300.0, 480.0))]), clock: 6s)
  beyond = via([(270.0, 420.0)], :spot(point(450.0, 410.0)))
  warning = Forecast { meeting: :clear, steam: station.vents()[0] }
  expect forecast(station, 0, beyond) == warning
  expect forecast(pose(tags_read([(100.0, 410.0), (270.0, 420.0)]), clock: 6s), 0, beyond)
    == warning

  station.nudge(0, beyond)
  expect station.threads()[0] == 2 and station.advance(2s).is_empty()
  expect station.threads()[0] is none and station.seen_at(0) == point(450.0, 410.0)
}

// Where Ada is seen to walk after Bruno, whom the steam covers as she sets off.
fn chase(bruno: (F64, F64)) -> List<List<Vector>> {
  var station = pose(tags_read([(600.0, 410.0), bruno]), clock: 5.99s), seen = List<List<Vector>>()
  station.nudge(0, straight(:person(1)))
  while station.advance(20ms).is_empty() {
    if station.is_in_sight(0) and station.walker(0).plan is :nudged(route) {
      seen.push(line_of(station, 0, route))
    }
  }

  expect station.clock < 9s and station.bump_count == 1
  seen
}

test "someone who follows a traveler into a cloud doesn't show where in it they stand" {
  expect chase((270.0, 330.0)) == chase((250.0, 490.0)) and chase((270.0, 330.0)).size > 50
}
