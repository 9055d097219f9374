// The loops that the player's threads make.
//
// `threads[who]` is the owner of the bag that `who` is known to hold. Nothing here can see the real
// bags, so nothing here can give one away.
part lemmas/loops

// What the player can tell that a bump will do.
pub type Effect = splits | joins | unsure

// Whether each of the members is known to hold the next one's bag, and the last the first one's.
// Someone who is known to hold their own bag is a loop of one.
pub spec fn is_loop(threads: [Int?], members: [Int]) -> Bool {
  members.size >= 1
    and (every who in members { 0 <= who < threads.size })
    and (every i in 0..members.size {
      every j in 0..i { members[i] != members[j] }
    })
    and (every i in 1..members.size { threads[members[i - 1]] == members[i] })
    and threads[members[members.size - 1]] == members[0]
}

// Follows the threads from `start`, and returns the loop if they lead back there.
pub fn loop_from(threads: [Int?], start: Int) -> List<Int>? {
  require 0 <= start < threads.size
  claim if result is some(members) { is_loop(threads, members) and members[0] == start }
  claim every members: List<Int> {
    if is_loop(threads, members) and members[0] == start { result == members }
  }

  claim every members: List<Int> {
    if is_loop(threads, members) and members.has(start) { result is not none }
  } by {
    if members.find(start) is some(at) { listed_from(threads, members, at) }
  }

  var path: List<Int> = [start]
  loop {
    // Any loop that begins at `start` has to begin with the path so far.
    invariant every members: List<Int> {
      if is_loop(threads, members) and members[0] == start {
        path.size <= members.size and (every i in 0..path.size { path[i] == members[i] })
      }
    }

    owner = try threads[path[path.size - 1]]
    if owner == start { return path }
    if path.has(owner) or not (0 <= owner < threads.size) { return none }
    path.push(owner)
  }
}

pub spec fn have_same_members(one: [Int], other: [Int]) -> Bool {
  (every who in one { other.has(who) }) and (every who in other { one.has(who) })
}

pub spec fn is_among(members: [Int], loops: [List<Int>]) -> Bool {
  any listed in loops { have_same_members(listed, members) }
}

pub spec fn are_apart(loops: [List<Int>]) -> Bool {
  every a in 0..loops.size {
    every b in 0..a {
      every who in loops[a] { not loops[b].has(who) }
    }
  }
}

// Each known loop of two or more, once, starting at its lowest number.
pub fn mix_ups(threads: [Int?]) -> List<List<Int>> {
  claim every members in result { is_loop(threads, members) and members.size >= 2 }

  // None is left out, and none is listed twice.
  claim every members: List<Int> {
    if is_loop(threads, members) and members.size >= 2 { is_among(members, result) }
  }

  claim are_apart(result)

  var found = List<List<Int>>()
  for who in 0..threads.size {
    invariant every listed in found { is_loop(threads, listed) and listed[0] < who }
    invariant are_apart(found)
    invariant every whole: List<Int> {
      if is_loop(threads, whole) and whole.size >= 2 and (any member in whole { member < who }) {
        is_among(whole, found)
      }
    }

    members = loop_from(threads, who) else continue
    proof is_the_only_loop(threads, members)
    if members.size >= 2 and members.min() == who { found.push(members) }
  }

  found
}

// Whether these could be all of the tags, going by the threads. No bag has two holders.
pub spec fn could_be(threads: [Int?], tags: [Int?]) -> Bool {
  tags.size == threads.size
    and (every who, thread in threads { thread is none or thread == tags[who] })
    and (every a in 0..tags.size {
      every b in 0..a { tags[a] != tags[b] }
    })
}

// Whether an effect is right about the loop that `a` is on. `bump_splits` and `bump_joins` show
// that a bump splits that loop if `b` is on it too, and otherwise joins it to b's.
pub spec fn is_true_of(effect: Effect, tags: [Int?], a: Int, b: Int) -> Bool {
  every members: List<Int> {
    if is_loop(tags, members) and members.has(a) {
      effect == :unsure or (effect == :splits) == members.has(b)
    }
  }
}

pub spec fn is_sure_if_known(effect: Effect, threads: [Int?], a: Int, b: Int) -> Bool {
  every members: List<Int> {
    if is_loop(threads, members) and (members.has(a) or members.has(b)) { effect != :unsure }
  }
}

pub fn effect_of_bump(threads: [Int?], a: Int, b: Int) -> Effect {
  require 0 <= a < threads.size and 0 <= b < threads.size

  // It's right whatever the unread tags may say, and it's sure if either loop is known.
  claim every tags: List<Int?> {
    if could_be(threads, tags) { is_true_of(result, tags, a, b) }
  }

  claim is_sure_if_known(result, threads, a, b)

  // A closed loop has no room for anyone else, so whoever isn't on it must be on a different one.
  if (loop_from(threads, a) else loop_from(threads, b)) is some(members) {
    proof known_loop_is_real(threads, members)
    return if members.has(a) and members.has(b) { :splits } else { :joins }
  }

  if leads_to(threads, a, b) or leads_to(threads, b, a) { :splits } else { :unsure }
}

fn leads_to(threads: [Int?], from: Int, to: Int) -> Bool {
  claim every tags: List<Int?> {
    every members: List<Int> {
      if result and could_be(threads, tags) and is_loop(tags, members) {
        members.has(from) == members.has(to)
      }
    }
  }

  var who = from
  for _ in 0..threads.size {
    invariant every tags: List<Int?> {
      every members: List<Int> {
        if could_be(threads, tags) and is_loop(tags, members) {
          members.has(from) == members.has(who)
        }
      }
    }

    who = threads[who] else return false
    if who == to { return true }
  }

  false
}

// Whether `after` is `before` once a and b have bumped, as `Luggage.bump` claims to leave it.
pub spec fn is_bump(before: [Int?], after: [Int?], a: Int, b: Int) -> Bool {
  after.size == before.size
    and 0 <= a < before.size
    and 0 <= b < before.size
    and after[a] == before[b]
    and after[b] == before[a]
    and (every who in 0..before.size { who == a or who == b or after[who] == before[who] })
}

// A bump between two members of one loop cuts it in two. A loop can be listed from any member, so
// this covers every pair.
pub proof fn bump_splits(before: [Int?], after: [Int?], members: [Int], at: Int) {
  require is_loop(before, members) and 0 < at < members.size
  require is_bump(before, after, members[0], members[at])

  claim is_loop(after, members[1..at + 1])
  claim is_loop(after, members[..1] + members[at + 1..])
}

// A bump between members of two separate loops makes one loop of them all.
pub proof fn bump_joins(before: [Int?], after: [Int?], left: [Int], right: [Int]) {
  require is_loop(before, left) and is_loop(before, right)
  require every who in left { not right.has(who) }
  require is_bump(before, after, left[left.size - 1], right[right.size - 1])

  claim is_loop(after, left + right)
}
