// How the bags of a wave of newcomers are mixed up. Here the newcomers are numbered from 0.
import random

// Those whose bags make up one loop.
pub type PartySize = Size where it >= 2

// A traveler's number shows all over the page, as in the order of the name plates, so a player's
// shift has to be shuffled. Its seed is used for nothing else. `in_order` is for the first screen
// and for tests.
pub type Deal = in_order | shuffled(seed: Int)

// Whether each number from 0 up to the list's size is in it once.
pub spec fn has_each_once(numbers: [Int]) -> Bool {
  (every number in numbers { 0 <= number < numbers.size })
    and (every a in 0..numbers.size {
      every b in 0..a { numbers[a] != numbers[b] }
    })
    and (every number in 0..numbers.size { numbers.has(number) })
}

pub spec fn is_all_wrong(bags: [Int]) -> Bool {
  has_each_once(bags) and (every who in 0..bags.size { bags[who] != who })
}

// The bag that each newcomer holds, when `already_here` travelers have come before them.
pub fn Deal.bags(self, parties: [PartySize], already_here: Int) -> List<Int> {
  claim result.size == parties.sum() and is_all_wrong(result)

  in_line = chain(parties)
  :shuffled(seed) = self else return in_line
  var rng = random.stream(seed, already_here)
  var places = List.filled_by(in_line.size, who => Int(who))
  rng.shuffle(edit places)
  stand_in_line(in_line, places)
}

// In each party, one holds the next one's bag, and the last holds the first one's.
fn chain(parties: [PartySize]) -> List<Int> {
  claim result.size == parties.sum() and is_all_wrong(result)

  var bags = List<Int>()
  for size in parties {
    first = bags.size
    bags.append(List.filled_by(size, i => if i + 1 < size { first + i + 1 } else { first }))
  }

  bags
}

// The same loops as in `in_line`, with each newcomer taking the part of number `places[who]`.
fn stand_in_line(in_line: [Int], places: [Int]) -> List<Int> {
  proved require is_all_wrong(in_line) and has_each_once(places) and places.size == in_line.size
  claim result.size == in_line.size and is_all_wrong(result)

  bags = places.map(place => places.find(in_line[place]) else panic("every place is taken"))
  proof pigeonhole_in_range(bags, bag => bag, 0, bags.size)
  bags
}
