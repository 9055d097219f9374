import random

fn pair(threads: List<Int?>, departures: List<Duration?>) -> (Int, Int)? {
  choose(threads, departures).map(split => (split.target, split.mover))
}

test "the loop with the earliest departure comes first, and that traveler gets their bag" {
  expect pair([1, 0, 3, 4, 2], [40s, 50s, 90s, 30s, 90s]) == some((3, 2))
}

test "a thread that isn't a loop yet is passed over, however urgent" {
  expect pair([1, none, 3, 2], [5s, 5s, 60s, 70s]) == some((2, 3))
}

test "a tie goes to whoever arrived first" {
  expect pair([1, 0, 3, 2], [9s, 9s, 9s, 9s]) == some((0, 1))
}

test "someone who has left is never part of a split" {
  expect pair([1, 2, 0], [10s, 20s, none]) == some((1, 0))
  expect pair([1, 0], [10s, none]) is none
}

test "if the most urgent traveler's bag has gone, the split helps someone else on that loop" {
  // Only 3's bag can still get home, and 0 would leave with it in five seconds.
  expect pair([1, 2, 3, 4, 0], [5s, none, 30s, 30s, none]) == some((3, 2))
}

test "the most urgent loop is split even if no bag on it can get home" {
  expect pair([1, 2, 3, 0, 5, 4], [5s, none, 30s, none, 9s, 9s]) == some((0, 2))
}

test "there's no split without a known mix-up" {
  expect pair([], []) is none
  expect pair([0, none, none], [1s, 2s, 3s]) is none
}

test "making each split in turn gives everyone their own bag" (seed: u32) {
  var rng = random.new(seed)
  var threads: List<Int?> = [0, 1, 2, 3, 4, 5, 6, 7]
  rng.shuffle(edit threads)
  var departures = List<Duration?>()
  for _ in threads { departures.push(1s * rng.below(5)) }

  for _ in 0..7 {
    if choose(threads, departures) is some(split) { threads.swap(split.mover, split.target) }
  }

  expect threads == [0, 1, 2, 3, 4, 5, 6, 7]
}
