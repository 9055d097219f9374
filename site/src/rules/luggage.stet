// Who holds which bag, and how much of that the player knows.
//
// Travelers are numbered from 0 as they arrive, and a bag has the number of its owner.
import ./deal { Deal, PartySize }

// `held[who]` is the bag that a traveler really holds. It's private, and `unpack` is the only way
// to read it. `threads[who]` is that same bag if the player knows it, and otherwise none.
pub type Luggage { deal: Deal, held: List<Int> = [], pub readonly threads: List<Int?> = [] }
  // Everyone holds one bag, no bag has two holders, and no bag goes missing.
  claim every bag in @held { 0 <= bag < @held.size }
  claim every a in 0..@held.size {
    every b in 0..a { @held[a] != @held[b] }
  }
  claim every bag in 0..@held.size { @held.has(bag) }
  // A thread never lies.
  claim @threads.size == @held.size
  claim every who in 0..@held.size { @threads[who] is none or @threads[who] == @held[who] }

pub fn Luggage.new(deal: Deal) -> Luggage {
  claim result.threads.is_empty()

  Luggage { deal }
}

// The real bags, for other files' claims. Code can't call a spec function.
pub spec fn Luggage.bags(self) -> [Int] { @held }

// Adds a wave of newcomers, who all have each other's bags.
pub fn Luggage.admit(edit self, parties: [PartySize]) {
  spec before = old @held.size
  claim @held.size == before + parties.sum()
  claim @held[..before] == old @held and @threads[..before] == old @threads
  claim every who in before..@held.size { @held[who] != who and @threads[who] is none }

  first = @held.size
  bags = @deal.bags(parties, first)
  @held.append(bags.map(bag => first + bag))
  @threads.grow_by(bags.size, none)
  proof pigeonhole_in_range(@held, bag => bag, 0, @held.size)
}

// Swaps two travelers' bags. A thread is tied to its bag, so it changes hands too.
pub fn Luggage.bump(edit self, a: Int, b: Int) {
  require 0 <= a < @threads.size and 0 <= b < @threads.size and a != b
  claim @held.size == old @held.size
  claim @held[a] == old @held[b] and @held[b] == old @held[a]
  claim every who in 0..@held.size { (@held[who] != (old @held)[who]) == (who == a or who == b) }
  claim @threads[a] == old @threads[b] and @threads[b] == old @threads[a]
  claim every who in 0..@held.size { who == a or who == b or @threads[who] == (old @threads)[who] }

  // A bump gives away no tag that the player hadn't read.
  claim every who in 0..@held.size { (old @threads).has(@threads[who]) }

  @held.swap(a, b)
  @threads.swap(a, b)
}

// Reads the tag on one traveler's bag, and no other.
pub fn Luggage.peek(edit self, who: Int) {
  require 0 <= who < @threads.size
  claim @held == old @held and @threads[who] == @held[who]
  claim every other in 0..@held.size { other == who or @threads[other] == (old @threads)[other] }

  @threads[who] = @held[who]
}

// Drops the thread of a bag that the player can no longer follow.
pub fn Luggage.lose_sight_of(edit self, who: Int) {
  require 0 <= who < @threads.size
  claim @held == old @held and @threads[who] is none
  claim every other in 0..@held.size { other == who or @threads[other] == (old @threads)[other] }

  @threads[who] = none
}

// The bag that a traveler really has, which is for the closing montage alone.
pub fn Luggage.unpack(self, who: Int) -> Int {
  require 0 <= who < @threads.size
  claim result == @held[who]

  @held[who]
}
