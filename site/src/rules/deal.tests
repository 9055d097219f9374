import ./loops

expect Deal.in_order.bags([3, 2], 0) == [1, 2, 0, 4, 3]
expect Deal.shuffled(1).bags([], 0).is_empty()

test "a shuffled wave has one loop for each party" (seed: Int, already_here: u8) {
  bags = Deal.shuffled(seed).bags([5, 3, 2], already_here)
  expect loops.mix_ups(bags.map(bag => some(bag))).map(members => members.size).sorted()
    == [2, 3, 5]
}

test "every way to deal a wave is about as likely, so a traveler's number says nothing" {
  var tally = Map<List<Int>, Int>()
  for seed in 0..4000 {
    tally.get_or_insert(Deal.shuffled(seed).bags([3, 2], 0), 0) += 1
  }

  // There are ten ways to choose the party of three, and its loop can run either way.
  expect tally.size == 20 and tally.all((_, count) => 150 <= count <= 250)
}

test "one wave's bags say nothing about the next one's" {
  both = Set.of(List.filled_by(500, seed => {
    (Deal.shuffled(seed).bags([4], 0), Deal.shuffled(seed).bags([4], 4))
  }))

  expect both.size == 6 * 6
}
