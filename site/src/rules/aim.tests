import random
import ./helpers { first_bumped, point, scattered, spaced_out, spot_on, straight, via }
import ./station { Event, pose, tags_read, tags_unread }

test "a forecast names whoever would be hit" {
  var station = Station(:dawn, 1, :in_order)
  (from, to) = (station.seen_at(0), station.seen_at(1))
  expect forecast(station, 0, straight(:person(0))).meeting == :clear
  expect forecast(station, 0, straight(:spot((from + to) / 2.0))).meeting == :clear
  expect forecast(station, 0, straight(:spot(to + (to - from).unit()))).meeting == :blocked(1)
  expect forecast(station, 0, straight(:person(1))).meeting == :bump(1, :unsure)
  _ = station.peek(0)
  expect forecast(station, 0, straight(:person(1))).meeting == :bump(1, :splits)
}

test "if everyone else stands still, a nudge hits just whom the forecast named" (seed: u16) {
  var rng = random.new(seed)
  huddle = List.filled_by(100, _ => (300.0 + 160.0 * rng.float(), 320.0 + 160.0 * rng.float()))
  spots = [(200.0, 400.0)] + spaced_out(huddle)[..5]
  for target in 1..6 {
    var station = pose(tags_unread(spots)), events = List<Event>()
    (:blocked(named) | :bump(named, _)) =
      forecast(station, 0, straight(:person(target))).meeting else panic("a traveler is aimed at")
    station.nudge(0, straight(:person(target)))
    frame = 1ms * rng.between(2, 20)
    while station.clock < 2s { events.append(station.advance(frame)) }
    expect events == [:bump(0, named, :unsure, [])]
  }
}

test "if everyone else stands still, any route first meets just whom the forecast named" (
  seed: u16,
) {
  var rng = random.new(seed)
  for grid in [1, 10, 20, 40] {
    spots = scattered(edit rng, rng.between(2, 7), grid)
    station = pose(tags_read(spots))
    stops = List.filled_by(rng.between(1, 5), _ => spot_on(edit rng, grid))
    other = rng.below(spots.size)
    end: Target = if other == 0 { :spot(point(stops[0].0, stops[0].1)) } else { :person(other) }
    route = via(stops[1..], end)
    named = match forecast(station, 0, route).meeting {
      :blocked(who) | :bump(who, _) => some(who)
      :clear => none
    }

    expect first_bumped(station, route, 1ms * rng.between(4, 20)) == named
  }
}

test "a forecast warns of steam that's hissing or billowing, if the route gets there first" {
  for (clock, is_steaming) in [(1.9s, false), (2s, true), (9.9s, true), (10s, false)] {
    station = pose(tags_read([(100.0, 410.0), (100.0, 250.0), (450.0, 410.0)]), clock: clock)
    through = forecast(station, 0, straight(:person(2)))
    expect through.meeting == :bump(2, :splits) and (through.steam is not none) == is_steaming
    expect forecast(station, 0, via([(100.0, 280.0), (270.0, 410.0)], :person(2)))
      == Forecast { meeting: :blocked(1), steam: none }

    // The cloud's edge is at 505.
    for y in [504.0, 506.0] {
      skirting = forecast(station, 0, via([(100.0, y), (450.0, y)], :person(2)))
      expect (skirting.steam is not none) == (is_steaming and y < 505.0)
    }
  }
}

test "a bump at the edge of hissing steam has no warning if the walker stays outside" {
  station = pose(tags_read([(100.0, 410.0), (each(210.0, 220.0), 410.0)]), clock: 3s)
  warning = forecast(station, 0, straight(:person(1))).steam
  expect (warning is none) == (station.seen_at(1).x == 210.0)
}

test "a route through a cloud names nobody in it, and takes the walker's thread" {
  var station = pose(tags_read([(100.0, 410.0), each((270.0, 340.0), (300.0, 480.0))]), clock: 6s)
  beyond = via([(270.0, 420.0)], :spot(point(450.0, 410.0)))
  warning = Forecast { meeting: :clear, steam: station.vents()[0] }
  expect forecast(station, 0, beyond) == warning
  expect forecast(pose(tags_read([(100.0, 410.0), (270.0, 420.0)]), clock: 6s), 0, beyond)
    == warning

  station.nudge(0, beyond)
  expect station.threads()[0] == 2 and station.advance(2s).is_empty()
  expect station.threads()[0] is none and station.seen_at(0) == point(450.0, 410.0)
}
