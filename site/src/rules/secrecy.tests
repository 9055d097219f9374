import random
import ./helpers { straight }
import ./station { real_bags, swap_in_secret }
import ./tangle

// All that the page is given to draw.
fn expect_alike(one: Station, other: Station) {
  expect one.threads() == other.threads() and one.crowd.walkers == other.crowd.walkers
  expect one.cast == other.cast and one.timetable == other.timetable and one.nerve == other.nerve
  expect one.in_sight() == other.in_sight() and one.sorted_count() == other.sorted_count()
  expect hint.for_station(one) == hint.for_station(other)
  expect tangle.threads(one) == tangle.threads(other)
  expect tangle.known_loops(one) == tangle.known_loops(other)
  for who in one.in_sight() {
    expect aim.forecast(one, 0, straight(:person(who)))
      == aim.forecast(other, 0, straight(:person(who)))
  }
}

test "until a tag is read, nothing that can be seen depends on who has which bag" {
  seed = each(0..4)
  var one = Station(:evening, seed, :in_order)
  var other = Station(:evening, seed, :shuffled(seed))
  while not one.is_over() {
    expect one.advance(1s) == other.advance(1s)
    expect_alike(one, other)
  }

  expect one.unpacked() != other.unpacked()
}

test "a player can't tell when two bags with no thread are secretly exchanged" (seed: u8) {
  set_time_limit(120s)
  var one = Station(:noon, seed, :shuffled(seed)), rng = random.new(seed)
  var other = copy one
  for _ in 0..40 {
    (a, b) = (rng.below(one.threads().size), rng.below(one.threads().size))
    match rng.below(8) {
      0 => if a != b and one.threads()[a] is none and one.threads()[b] is none {
        swap_in_secret(edit other, a, b)
      }
      1 => {
        one.nudge(a, straight(:person(b)))
        other.nudge(a, straight(:person(b)))
      }

      // Of course a peek can tell, so the player reads only the tags that are the same in both.
      else => if real_bags(one)[a] == real_bags(other)[a] { expect one.peek(a) == other.peek(a) }
    }

    expect one.advance(500ms) == other.advance(500ms)
    expect_alike(one, other)
  }
}
