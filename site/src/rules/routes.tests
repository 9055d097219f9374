import ./aim { forecast, line_of, without_drawing }
import ./helpers { bumps, point, row, straight, via }
import ./station { Part, Station, pose, set_plan, tags_read, tags_unread }

fn over_bruno() -> Route {
  via([(380.0, 170.0), (480.0, 160.0), (580.0, 170.0)], :person(2))
}

test "a straight route meets whoever is in the middle, and one that bends passes them" {
  var station = pose(tags_read(row))
  expect forecast(station, 0, straight(:person(2))).meeting == :blocked(1)
  expect forecast(station, 0, over_bruno()).meeting == :bump(2, :splits)
  station.nudge(0, over_bruno())
  expect bumps(station.advance(3s)) == [:bump(0, 2, :splits, [0, 2])]
  expect station.threads()[..3] == [0, 3, 2]
}

test "a route is walked at 190 a second however often it bends, and ends just at its spot" {
  var station = pose(tags_read([(100.0, 200.0)]))
  stairs = List.filled_by(380, i => (101.0 + F64(i / 2), 200.0 + F64((i + 1) / 2)))
  station.nudge(0, via(stairs, :spot(point(290.0, 400.0))))
  _ = station.advance(1s)
  expect station.seen_at(0).distance_to(point(195.0, 295.0)) < 0.001
  _ = station.advance(1.1s)
  expect station.seen_at(0) == point(290.0, 400.0) and station.walker(0).plan is :rest(_)
}

test "only the last stretch follows a traveler who moves" {
  var station = pose(tags_read(row))
  station.nudge(0, over_bruno())
  station.nudge(2, straight(:spot(point(800.0, 260.0))))
  _ = station.advance(1s)
  expect station.walker(0).plan is :nudged(route)
    and line_of(station, 0, route)[1..]
      == [point(480.0, 160.0), point(580.0, 170.0), point(800.0, 260.0)]
  expect bumps(station.advance(2s)) == [:bump(0, 2, :splits, [0, 2])]
}

test "a nudge stops at the first traveler, though the same stride would have reached another" {
  var station = pose(tags_unread([(373.0, 438.0), (200.0, 400.0), (400.0, 400.0)]))
  expect station.peek(1) and forecast(station, 1, straight(:person(2))).meeting == :bump(2, :splits)
  station.nudge(1, straight(:person(2)))
  expect station.advance(1s) == [:bump(1, 2, :splits, [2])]
}

test "a reader who drifts across a route ends it" {
  var station = pose(tags_read(row + [(480.0, 150.0)]))
  station.nudge(0, over_bruno())
  set_plan(edit station, 3, :drift(point(300.0, 200.0)))
  expect bumps(station.advance(1s)) is [:bump(a, b, _, _)] and [a, b].sorted() == [0, 3]
  expect station.walker(0).plan is :rest(_) and station.threads() == [1, 3, 0, 2]
}

test "a whistle ends a route, and a new nudge replaces one" {
  var station = pose(tags_read(row))
  _ = station.advance(39s)
  station.nudge(0, over_bruno())
  _ = station.advance(100ms)
  station.nudge(0, via([(100.0, 200.0)], :spot(point(100.0, 500.0))))
  _ = station.advance(800ms)
  expect station.walker(0).plan == :nudged(via([(100.0, 200.0)], :spot(point(100.0, 500.0))))
  _ = station.advance(120ms)
  expect station.walker(0).plan is :run
}

// Sends Ada to Bruno as two taps would. Expects her to follow him for just as long as he's here,
// and then to stand where she is.
fn see_bruno_go(edit station: Station, frame: Duration) {
  station.nudge(0, without_drawing(station, 0, :person(1)).route)
  while station.walker(1).is_here() {
    expect station.walker(0).plan is :nudged(_)
    expect bumps(station.advance(frame)).is_empty()
  }

  stop = station.seen_at(0)
  expect station.walker(0).plan is :rest(_)
  expect station.advance(1.4s).is_empty() and station.seen_at(0) == stop
}

test "a route to a traveler ends when their train takes them, and not while they run" {
  var station = pose(
    [
      Part { at: (880.0, 560.0), holds: 1, is_read: true, platform: :four },
      Part { at: (360.0, 260.0), holds: 0, is_read: true },
      Part { at: (440.0, 215.0), holds: 3, is_read: true, platform: :four },
      Part { at: (100.0, 560.0), holds: 2, is_read: true, platform: :four },
    ],
    two_leaves_in: 1s,
  )

  see_bruno_go(edit station, each(20ms, 16_667us))
  expect 2.8s < station.clock < 2.9s
  expect station.advance(5s - station.clock).is_empty() and station.threads() == [1, 0, 3, 2]
}

test "a route to a traveler ends when they board early with their own bag" {
  var station = pose(
    [
      Part { at: (880.0, 560.0), holds: 2 },
      Part { at: (360.0, 260.0), holds: 1, is_read: true },
      Part { at: none, holds: 0 },
    ],
    two_leaves_in: 1m,
  )

  see_bruno_go(edit station, each(20ms, 16_667us))
  expect station.seen_at(0).distance_to(hall.door(:two)) > 400.0
}

test "two routes to one traveler both end in the step that takes him through his door" {
  var station = pose(
    [
      Part { at: (880.0, 560.0), holds: 2 },
      Part { at: (360.0, 260.0), holds: 1, is_read: true },
      Part { at: (60.0, 560.0), holds: 0 },
    ],
    two_leaves_in: 1m,
  )

  for who in [0, 2] {
    station.nudge(who, without_drawing(station, who, :person(1)).route)
  }

  while station.walker(1).is_here() {
    expect [0, 2].all(who => station.walker(who).is_following(1))
    expect station.advance(20ms).is_empty()
  }

  expect 0.9s < station.clock < 1.1s and [0, 2].all(who => station.walker(who).plan is :rest(_))
  expect station.seen_at(0).distance_to(point(726.0, 455.0)) < 1.0
  expect station.seen_at(2).distance_to(point(177.0, 420.0)) < 1.0
}

test "a route that's given during an apology starts from where it was drawn" {
  var station = pose(tags_read([(400.0, 260.0), (442.0, 260.0), (345.0, 180.0)]))
  station.nudge(0, straight(:person(1)))
  expect bumps(station.advance(20ms)).size == 1

  // If she stepped back first, this would take her into Cleo.
  past_cleo = straight(:spot(point(386.0, 150.0)))
  expect forecast(station, 0, past_cleo).meeting == :clear
  station.nudge(0, past_cleo)
  expect station.advance(2s).is_empty() and station.seen_at(0) == point(386.0, 150.0)
}

// Where Ada is seen to walk after Bruno, whom the steam covers as she sets off.
fn chase(bruno: (F64, F64)) -> List<List<Vector>> {
  var station = pose(tags_read([(600.0, 410.0), bruno]), clock: 5.99s), seen = List<List<Vector>>()
  station.nudge(0, straight(:person(1)))
  while station.advance(20ms).is_empty() {
    if station.is_in_sight(0) and station.walker(0).plan is :nudged(route) {
      seen.push(line_of(station, 0, route))
    }
  }

  expect station.clock < 9s and station.bump_count == 1
  seen
}

test "someone who follows a traveler into a cloud doesn't show where in it they stand" {
  expect chase((270.0, 330.0)) == chase((250.0, 490.0)) and chase((270.0, 330.0)).size > 50
}
