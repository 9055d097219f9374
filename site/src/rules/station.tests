fn bumps(events: [Event]) -> List<Event> { events.filter(event => event is :bump(..)) }

test "everyone starts with the wrong bag, and nothing is known" {
  station = Station(each(Shift.all), 1)
  for who in station.in_sight() {
    expect station.luggage.unpack(who) != who and station.threads()[who] is none
  }

  expect station.unpacked().is_empty()
}

test "peeks run out and come back, and a known tag costs none" {
  var station = Station(:evening, 1)
  expect station.peek(0) and not station.peek(0)
  expect station.peek(1) and station.peek(2) and station.peek(3)
  expect not station.peek(4) and station.threads()[4] is none
  _ = station.advance(2s)
  expect station.peek(4) and not station.peek(5)
}

test "peeks don't come back while a door is held" {
  var station = Station(:evening, 1)
  _ = station.advance(11s)
  expect station.peek(station.in_sight()[0])
  station.toggle_door(:one)
  _ = station.advance(5s)
  expect station.peeks_left() == 3
}

test "a bump along a thread hands a bag back, and its owner goes to the train" {
  var station = Station(:dawn, 1)
  _ = station.peek(0)
  station.nudge(0, :person(1))
  expect bumps(station.advance(20s)) == [:bump(0, 1, :splits, [1])]
  expect station.threads() == [none, 1, none]
  expect station.in_sight() == [0, 2]
}

test "someone who has their own bag with its tag unread doesn't give that away" {
  var station = Station(:dawn, 1)
  station.nudge(0, :person(1))
  expect bumps(station.advance(20s)) == [:bump(0, 1, :unsure, [])]
  expect station.luggage.unpack(1) == 1
  expect station.in_sight() == [0, 1, 2]
}

test "once the whistle has blown, its passengers can't be turned aside" {
  var station = Station(:dawn, 1)
  expect station.advance(80s) == [:arrival(4), :whistle(:one)]
  late = station.in_sight().filter(who => station.walker(who).platform == :one)
  expect late.size == 2
  station.nudge(late[0], :spot(hall.bottom_right))
  expect station.walker(late[0]).plan is :run
}

test "a shift that's left alone ends soon after its last train, with one bag each" {
  shift = each(Shift.all)
  var station = Station(shift, each(0..10))
  _ = station.advance(shift.departures()[3] + 20s)
  expect station.is_over()
  expect station.unpacked().sorted() == List.filled_by(shift.headcount(), who => Int(who))
}
