fn parties(sizes: [PartySize]) -> Luggage {
  var luggage = Luggage(:in_order)
  luggage.admit(sizes)
  luggage
}

test "each party arrives tangled among itself, with no tag read" {
  luggage = parties([3, 2])
  expect luggage.held == [1, 2, 0, 4, 3]
  expect luggage.threads.all(thread => thread is none)
}

test "a tag that was read is followed from hand to hand" {
  var luggage = parties([3, 2])
  luggage.peek(0)
  luggage.bump(0, 3)
  luggage.bump(3, 2)
  expect luggage.held == [4, 2, 1, 0, 3]
  expect luggage.threads == [none, none, 1, none, none]
}

test "a bag that was lost from sight stays unknown when it changes hands" {
  var luggage = parties([2])
  luggage.peek(0)
  luggage.lose_sight_of(0)
  luggage.bump(0, 1)
  expect luggage.threads == [none, none]
  expect luggage.unpack(1) == 1
}
