fn times_left(timetable: Timetable) -> List<Duration> {
  Platform.all.map(platform => timetable.train(platform).time_left)
}

test "a held door stops its own train's clock, and no other" {
  var timetable = Timetable([10s, 15s, 30s, 40s])
  timetable.toggle_door(:two)
  timetable.advance(12s)
  expect times_left(timetable) == [0s, 15s, 18s, 28s]
  expect Platform.all.map(platform => timetable.door(platform))
    == [:closed, :held, :can_hold, :too_early]
}

test "the guard's patience runs out, and letting go doesn't renew it" {
  var timetable = Timetable([10s, 60s, 60s, 60s])
  timetable.toggle_door(:one)
  timetable.advance(10s)
  timetable.toggle_door(:one)
  timetable.toggle_door(:one)
  timetable.advance(5s)
  timetable.toggle_door(:one)
  expect timetable.door(:one) == :worn_out
  timetable.advance(4s)
  expect timetable.train(:one).time_left == 6s
}

test "one door is held at a time, and only during its last call" {
  var timetable = Timetable([0s, 10s, 20s, 21s])
  timetable.toggle_door(:two)
  timetable.toggle_door(:three)
  timetable.toggle_door(:one)
  timetable.toggle_door(:four)
  expect timetable.held_door == Platform.three
}
