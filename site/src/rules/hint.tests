import ./aim
import ./demo
import ./helpers { bumps }
import ./shift { Shift }
import ./station { Event, Part, pose }

test "the hint follows a thread until it closes, and then splits the loop" {
  var station = Station(:dawn, 1, :in_order)
  _ = station.peek(1)
  expect for_station(station) == :peek(2)
  _ = station.peek(2)
  expect for_station(station) == :peek(0)
  _ = station.peek(0)

  first_to_leave = station.crowd.walkers.find_where(walker => walker.platform == :one)
  expect for_station(station) is :split(mover, target, urgent)
    and first_to_leave == urgent
    and target == urgent
    and station.threads()[mover] == urgent
}

// Plays a shift by doing as the hint says at this pace, and counts the bags that got home.
fn obey(shift: Shift, seed: Int, pace: Duration) -> Int {
  var station = Station(shift, seed, :shuffled(seed))
  while not station.is_over() {
    match for_station(station) {
      :split(mover, target, _) | :hand_over(mover, target) =>
        station.nudge(mover, aim.without_drawing(station, mover, :person(target)).route)
      :peek(who) => _ = station.peek(who)
      :wait => {}
    }

    _ = station.advance(pace)
    expect station.clock < 3m
  }

  var home = 0
  for who, owner in station.unpacked() {
    if who == owner { home += 1 }
  }

  home
}

test "most bags get home on every shift, for a player who only follows the hints" {
  shift = each(Shift.all)
  home = [1, 2, 3, 4, 5].sum(seed => obey(shift, seed, 1s))
  expect home * 3 >= shift.headcount() * 5 * 2
}

// Ada is known to have Bruno's bag, and his tag is unread.
const ada = Part { at: (280.0, 240.0), holds: 1, is_read: true, platform: :four }
const bruno = Part { at: (680.0, 240.0), holds: 0 }

// Sends the hint's pair by the hint's way, and returns the bumps that follow.
fn follow(edit station: Station) -> List<Event> {
  (mover, target) = for_station(station).pair() else panic("no bump is hinted")
  station.nudge(mover, aim.without_drawing(station, mover, :person(target)).route)
  bumps(station.advance(3s))
}

test "a red name is handed their bag, with four peeks or none, and goes to the train" {
  var station = pose([ada, bruno], two_leaves_in: 15s, peeks: each(4, 0))
  expect for_station(station) == :hand_over(0, 1)
  expect follow(edit station) == [:bump(0, 1, :splits, [1])]
  expect station.threads() == [none, 1] and for_station(station) == :peek(0)
  _ = station.advance(5s)
  expect station.in_sight() == [0]
}

test "a peek comes before a handover until just when the owner's name turns red" {
  var station = pose([ada, bruno], two_leaves_in: 25s, peeks: each(4, 0))
  expect for_station(station) == :peek(1)
  _ = station.advance(4999ms)
  expect for_station(station) == :peek(1) and not station.is_urgent(1)
  _ = station.advance(1ms)
  expect for_station(station) == :hand_over(0, 1) and station.is_urgent(1)
}

test "a holder's red name doesn't bring a handover forward" {
  expect for_station(
    pose([Part { ..ada, platform: :three }, bruno], two_leaves_in: 25s, three_leaves_in: 9s)
  ) == :peek(1)
}

test "of two handovers, the owner who leaves first is named, or else the first in the alphabet" {
  cleo = Part { at: (100.0, 550.0), holds: 3, is_read: true, platform: :one }
  dev = Part { at: (850.0, 550.0), holds: 2, platform: :three }
  expect for_station(pose([ada, bruno, cleo, dev], two_leaves_in: 18s, three_leaves_in: 9s))
    == :hand_over(2, 3)
  expect for_station(pose([ada, bruno, cleo, Part { ..dev, platform: :two }], two_leaves_in: 9s))
    == :hand_over(0, 1)
}

test "with no tag left to peek at, a handover is offered whatever the color of the name" {
  cleo = Part { at: none, holds: 0 }
  var station = pose([ada, Part { ..bruno, holds: 2, is_read: true }, cleo], two_leaves_in: 50s)
  expect for_station(station) == :hand_over(0, 1)
  expect follow(edit station) == [:bump(0, 1, :splits, [1])]
  expect for_station(station) == :wait
}

test "the unread tag of someone who's running doesn't hold back a handover" {
  cleo = Part { at: (100.0, 550.0), holds: 2, platform: :three }
  dev = Part { at: none, holds: 0 }
  var station = pose(
    [ada, Part { ..bruno, holds: 3, is_read: true }, cleo, dev],
    two_leaves_in: 50s,
    three_leaves_in: 9s,
  )
  _ = station.advance(8.98s)
  expect for_station(station) == :peek(2)
  _ = station.advance(20ms)
  expect station.is_in_sight(2) and for_station(station) == :hand_over(0, 1)
}

test "a handover goes as soon as steam covers either of the two, or either's whistle blows" {
  vent = (270.0, 410.0)
  (parts, lasts, then) = each(
    ([ada, Part { ..bruno, at: vent }], 6s, Hint.wait),
    ([Part { ..ada, at: vent }, bruno], 6s, Hint.peek(1)),
    ([ada, bruno], 15s, Hint.wait),
    ([Part { ..ada, platform: :three }, bruno], 9s, Hint.peek(1)),
  )

  var station = pose(parts, two_leaves_in: 15s, three_leaves_in: 9s)
  _ = station.advance(lasts - 1ms)
  expect for_station(station) == :hand_over(0, 1)
  _ = station.advance(1ms)
  expect for_station(station) == then
}

// Cleo, halfway between Ada and Bruno.
const between = Part { at: (480.0, 240.0), holds: 2 }

test "a handover's way bends round someone in between" {
  var station = pose([ada, bruno, between], two_leaves_in: 15s)
  expect not aim.without_drawing(station, 0, :person(1)).route.bends.is_empty()
  expect follow(edit station) == [:bump(0, 1, :splits, [1])]
}

test "with six round the owner, it's still the handover, and the one in between is in the way" {
  ring = List.filled_by(6, i => {
    angle = (F64(i) * 60.0).to_radians()
    Part { at: (680.0 + 60.0 * angle.cos(), 240.0 + 60.0 * angle.sin()), holds: 3 + i }
  })

  station = pose([ada, bruno, between] + ring, two_leaves_in: 15s)
  expect for_station(station) == :hand_over(0, 1)
  way = aim.without_drawing(station, 0, :person(1))
  expect way.has_no_way and aim.forecast(station, 0, way.route).meeting == :blocked(2)
}

test "a handover is the same whoever's bag the owner holds" {
  one = pose([ada, bruno, between], two_leaves_in: 15s)
  other = pose([ada, Part { ..bruno, holds: 2 }, Part { ..between, holds: 0 }], two_leaves_in: 15s)
  expect for_station(one) == :hand_over(0, 1) and for_station(other) == :hand_over(0, 1)
  expect aim.without_drawing(one, 0, :person(1)) == aim.without_drawing(other, 0, :person(1))
}

test "a known loop is split before a handover, however much later it departs" {
  cleo = Part { at: (100.0, 550.0), holds: 3, is_read: true, platform: :one }
  dev = Part { at: (400.0, 550.0), holds: 2, is_read: true, platform: :one }
  var station = pose([ada, bruno, cleo, dev], two_leaves_in: 15s)
  expect for_station(station) == :split(3, 2, 2)
  expect follow(edit station) == [:bump(3, 2, :splits, [3, 2])]
  expect for_station(station) == :hand_over(0, 1)
}

test "a known loop that it's too late to split doesn't hold back a handover" {
  cleo = Part { at: (100.0, 550.0), holds: 3, is_read: true, platform: :three }
  dev = Part { at: none, holds: 2, is_read: true }
  station = pose([ada, bruno, cleo, dev], two_leaves_in: 15s, three_leaves_in: 9s)
  expect for_station(station) == :hand_over(0, 1)
}

test "the first screen's porter peeks where the hint would offer a handover" {
  var station = pose([ada, bruno], two_leaves_in: 15s)
  demo.take_turn(edit station)
  expect station.threads() == [1, 0] and station.walker(0).plan is :rest(_)
}
