expect [0, 5, 6, 8, 9, 11, 12].map(right => stars(right, 12)) == [0, 0, 1, 1, 2, 2, 3]

fn told(ending: Ending) -> Text { "{ending.setup()} {ending.contents()}. {ending.punchline()}" }

test "a wrong bag joins one traveler's errand to another's item" {
  expect told(Ending { traveler: :edith, bag_owner: :gus, platform: :three })
    == "Edith went to Upper Crust to be crowned, and unpacked… Gus's enormous haddock. It had been a long, warm journey."
}

test "the right bag has a happy ending" {
  expect told(Ending { traveler: :edith, bag_owner: :edith, platform: :one })
    == "Edith went to Port Lemon to be crowned, and unpacked… the crown. Long may she reign."
}

test "there's an ending for everyone, but only once they've all left" {
  var station = Station(:dawn, 1, :in_order)
  _ = station.advance(124s)
  expect of(station).is_empty()
  _ = station.advance(20s)
  expect of(station).map(ending => ending.platform.number()) == [1, 1, 2, 2, 3, 3, 4]
}
