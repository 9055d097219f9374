fn walk_past(x: F64, y: F64) -> F64? {
  walk_until_contact(Vector {}, Vector { x: 300.0 }, Vector { x, y })
}

expect walk_past(100.0, 0.0) == 60.0
expect walk_past(100.0, -24.0) == 68.0
expect walk_past(100.0, 40.0) is none
expect walk_past(-20.0, 0.0) is none

test "a forecast names whoever would be hit" {
  var station = Station(:dawn, 1, :in_order)
  (from, to) = (station.seen_at(0), station.seen_at(1))
  expect forecast(station, 0, :person(0)) == :clear
  expect forecast(station, 0, :spot((from + to) / 2.0)) == :clear
  expect forecast(station, 0, :spot(to * 2.0 - from)) == :blocked(1)
  expect forecast(station, 0, :person(1)) == :bump(1, :unsure)
  _ = station.peek(0)
  expect forecast(station, 0, :person(1)) == :bump(1, :splits)
}
