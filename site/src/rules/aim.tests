test "a forecast names whoever would be hit" {
  var station = Station(:dawn, 1, :in_order)
  (from, to) = (station.seen_at(0), station.seen_at(1))
  expect forecast(station, 0, :person(0)) == :clear
  expect forecast(station, 0, :spot((from + to) / 2.0)) == :clear
  expect forecast(station, 0, :spot(to * 2.0 - from)) == :blocked(1)
  expect forecast(station, 0, :person(1)) == :bump(1, :unsure)
  _ = station.peek(0)
  expect forecast(station, 0, :person(1)) == :bump(1, :splits)
}
