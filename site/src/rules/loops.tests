import random

// 0, 2 and 4 are a loop, 1 has the right bag, and 3 leads to 5, whose tag is unread like 6's.
const threads: List<Int?> = [2, 1, 4, 5, 0, none, none]

expect loop_from(threads, 2) == [2, 4, 0]
expect loop_from(threads, 1) == [1]
expect loop_from(threads, 3) is none
expect mix_ups(threads) == [[0, 2, 4]]
expect mix_ups([3, 2, 1, 0]) == [[0, 3], [1, 2]]
expect mix_ups([]).is_empty()

expect effect_of_bump(threads, 0, 4) == :splits
expect effect_of_bump(threads, 5, 3) == :splits
expect effect_of_bump(threads, 0, 1) == :joins
expect effect_of_bump(threads, 6, 1) == :joins
expect effect_of_bump(threads, 3, 6) == :unsure

fn count_real_loops(held: [Int]) -> Int {
  var seen = Set<Int>(), count = 0
  for start in 0..held.size {
    if not seen.has(start) { count += 1 }
    var who: Int = start
    while not seen.has(who) {
      seen.add(who)
      who = held[who]
    }
  }

  count
}

test "what a bump is said to do is what it does to the real bags" (seed: u32, a: u8, b: u8) {
  (first, second) = (Int(a % 7), Int(b % 7))
  if first == second { return }
  var rng = random.new(seed)
  var held = List.filled_by(7, who => Int(who))
  rng.shuffle(edit held)
  var known = List<Int?>()
  for bag in held {
    known.push(if rng.chance(0.8) { bag } else { none })
  }

  before = count_real_loops(held)
  held.swap(first, second)
  match effect_of_bump(known, first, second) {
    :splits => expect count_real_loops(held) == before + 1
    :joins => expect count_real_loops(held) == before - 1
    :unsure => expect known.has(none)
  }
}
