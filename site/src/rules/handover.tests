// The names are out of order, as they are in a shift.
const names: List<Text> = ["Cleo", "Dev", "Ada", "Bruno"]

fn pair(threads: List<Int?>, departures: List<Duration?>) -> (Int, Int)? {
  choose(threads, departures, names[..threads.size]).map(it => (it.holder, it.owner))
}

test "the owner with the least time left comes first, whenever the holders leave" {
  expect pair([1, none, 3, none], [60s, 9s, 1s, 18s]) == some((0, 1))
  expect pair([1, none, 3, none], [1s, 18s, 60s, 9s]) == some((2, 3))
}

test "a tie goes by the owners' names, and not by the holders' or by who arrived first" {
  expect pair([1, none, 3, none], [9s, 9s, 9s, 9s]) == some((2, 3))
  expect pair([3, none, 1, none], [9s, 9s, 9s, 9s]) == some((0, 3))
}

test "a thread is passed over if it's too late for either end" {
  expect pair([1, none, 3, none], [none, 5s, 60s, 60s]) == some((2, 3))
  expect pair([1, none, 3, none], [5s, none, 60s, 60s]) == some((2, 3))
}

test "there's no handover without a thread to someone else" {
  expect pair([], []) is none
  expect pair([0, none, none], [1s, 2s, 3s]) is none
}
