import ./aim
import ./shift { Shift }

test "the advice follows a thread until it closes, and then splits the loop" {
  var station = Station(:dawn, 1, :in_order)
  _ = station.peek(1)
  expect for_station(station) == :peek(2)
  _ = station.peek(2)
  expect for_station(station) == :peek(0)
  _ = station.peek(0)

  first_to_leave = station.crowd.walkers.find_where(walker => walker.platform == :one)
  expect for_station(station) is :bump(mover, target, urgent)
    and first_to_leave == urgent
    and target == urgent
    and station.threads()[mover] == urgent
}

// Plays a shift by doing as the hint says at this pace, and counts the bags that got home.
fn obey(shift: Shift, seed: Int, pace: Duration) -> Int {
  var station = Station(shift, seed, :shuffled(seed))
  while not station.is_over() {
    match for_station(station) {
      :bump(mover, target, _) =>
        station.nudge(mover, aim.without_drawing(station, mover, :person(target)).route)
      :peek(who) => _ = station.peek(who)
      :wait => {}
    }

    _ = station.advance(pace)
    expect station.clock < 3m
  }

  var home = 0
  for who, owner in station.unpacked() {
    if who == owner { home += 1 }
  }

  home
}

test "most bags get home on every shift, for a player who only follows the hints" {
  shift = each(Shift.all)
  home = [1, 2, 3, 4, 5].sum(seed => obey(shift, seed, 1s))
  expect home * 3 >= shift.headcount() * 5 * 2
}
