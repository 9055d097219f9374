import ./cast { Character }

test "the whole cast could be in loops of two, and no color would be shared" {
  var found = List<Loop>()
  for first in 0..Character.all.size by 2 {
    found.push(Loop { members: [first, first + 1], color: free_color(found, first), time_left: 1s })
  }

  expect found.all(one => found.count(other => other.color == one.color) == 1)
}

test "a loop is no longer drawn once all of its members have left" {
  var station = Station(:dawn, 1, :in_order)
  for who in 0..3 { _ = station.peek(who) }
  expect threads(station).size == 3
  _ = station.advance(3m)
  expect threads(station).is_empty() and known_loops(station).is_empty()
}

test "a loop's time passes over someone who's already running, as the hint does" {
  var station = Station(:dawn, 1, :in_order)
  for who in 0..3 { _ = station.peek(who) }
  _ = station.advance(80s)
  expect known_loops(station).map(it => it.time_left) == [15s]
}

test "the most urgent loop comes first, whichever arrived first" {
  var station = Station(:morning, each(0..20), :in_order)
  for who in 0..6 {
    _ = station.peek(who)
    _ = station.advance(1s)
  }

  times = known_loops(station).map(it => it.time_left)
  expect times == times.sorted()
}
