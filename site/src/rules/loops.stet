// The loops that the player's threads make.
//
// `threads[who]` is the owner of the bag that `who` is known to hold. Nothing here can see the real
// bags, so nothing here can give one away.

// What the player can tell that a bump will do.
pub type Effect = splits | joins | unsure

// Whether each of the members is known to hold the next one's bag, and the last the first one's.
// Someone who is known to hold their own bag is a loop of one.
pub spec fn is_loop(threads: [Int?], members: [Int]) -> Bool {
  members.size >= 1
    and (every who in members { 0 <= who < threads.size })
    and (every i in 0..members.size {
      every j in 0..i { members[i] != members[j] }
    })
    and (every i in 1..members.size { threads[members[i - 1]] == members[i] })
    and threads[members[members.size - 1]] == members[0]
}

// Follows the threads from `start`, and returns the loop if they lead back there.
pub fn loop_from(threads: [Int?], start: Int) -> List<Int>? {
  require 0 <= start < threads.size
  claim if result is some(members) { is_loop(threads, members) and members[0] == start }
  claim every members: List<Int> {
    if is_loop(threads, members) and members[0] == start { result == members }
  }

  var path: List<Int> = [start]
  loop {
    // Any loop that begins at `start` has to begin with the path so far.
    invariant every members: List<Int> {
      if is_loop(threads, members) and members[0] == start {
        path.size <= members.size and (every i in 0..path.size { path[i] == members[i] })
      }
    }

    owner = try threads[path[path.size - 1]]
    if owner == start { return path }
    if path.has(owner) or not (0 <= owner < threads.size) { return none }
    path.push(owner)
  }
}

// Each known loop of two or more, once, starting at its lowest number.
pub fn mix_ups(threads: [Int?]) -> List<List<Int>> {
  claim every members in result { is_loop(threads, members) and members.size >= 2 }

  var found = List<List<Int>>()
  for who in 0..threads.size {
    members = loop_from(threads, who) else continue
    if members.size >= 2 and members.min() == who { found.push(members) }
  }

  found
}

pub fn effect_of_bump(threads: [Int?], a: Int, b: Int) -> Effect {
  if leads_to(threads, a, b) or leads_to(threads, b, a) { return :splits }

  // A closed loop has no room for anyone else, so the other traveler must be on a different one.
  is_either_closed = loop_from(threads, a) is not none or loop_from(threads, b) is not none
  if is_either_closed { :joins } else { :unsure }
}

fn leads_to(threads: [Int?], from: Int, to: Int) -> Bool {
  var who = from
  for _ in 0..threads.size {
    who = threads[who] else return false
    if who == to { return true }
  }

  false
}

// Whether `after` is `before` once a and b have bumped, as `Luggage.bump` claims to leave it.
pub spec fn is_bump(before: [Int?], after: [Int?], a: Int, b: Int) -> Bool {
  after.size == before.size
    and 0 <= a < before.size
    and 0 <= b < before.size
    and after[a] == before[b]
    and after[b] == before[a]
    and (every who in 0..before.size { who == a or who == b or after[who] == before[who] })
}

// A bump between two members of one loop cuts it in two. A loop can be listed from any member, so
// this covers every pair.
pub proof fn bump_splits(before: [Int?], after: [Int?], members: [Int], at: Int) {
  require is_loop(before, members) and 0 < at < members.size
  require is_bump(before, after, members[0], members[at])

  claim is_loop(after, members[1..at + 1])
  claim is_loop(after, members[..1] + members[at + 1..])
}

// A bump between members of two separate loops makes one loop of them all.
pub proof fn bump_joins(before: [Int?], after: [Int?], left: [Int], right: [Int]) {
  require is_loop(before, left) and is_loop(before, right)
  require every who in left { not right.has(who) }
  require is_bump(before, after, left[left.size - 1], right[right.size - 1])

  claim is_loop(after, left + right)
}
