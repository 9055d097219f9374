// The hint, which is worked out from the threads and the departure times alone.
//
// `departures[who]` is how long a traveler has left. It's none for someone who has gone or is
// running for the train, since it's too late to help them.
import ./loops { is_loop, loop_from }

// A bump between `members[0]`, who is the most pressed for time, and `members[partner_at]`.
pub data Hint { members: List<Int>, partner_at: Int } where 0 < partner_at < members.size

pub fn Hint.traveler(self) -> Int { @members[0] }
pub fn Hint.partner(self) -> Int { @members[@partner_at] }

// Whether this is a known loop whose first member could still be bumped into another of them.
pub spec fn can_split(threads: [Int?], departures: [Duration?], members: [Int]) -> Bool {
  is_loop(threads, members)
    and departures.size == threads.size
    and departures[members[0]] is not none
    and (any at in 1..members.size { departures[members[at]] is not none })
}

// Whether one of these has another's bag, and it isn't too late for either.
spec fn can_reunite(threads: [Int?], departures: [Duration?], members: [Int]) -> Bool {
  any holder in members {
    threads.get(holder) is some(some(owner))
      and departures.get(holder) is some(some(_))
      and departures.get(owner) is some(some(_))
  }
}

pub spec fn is_no_later(a: Duration?, b: Duration?) -> Bool {
  a is some(first) and b is some(second) and first <= second
}

pub fn choose(threads: [Int?], departures: [Duration?]) -> Hint? {
  require departures.size == threads.size

  // The two are on one known loop, so `loops.bump_splits` applies, and both are still here.
  claim if result is some(hint) {
    is_loop(threads, hint.members)
      and hint.traveler() != hint.partner()
      and departures[hint.traveler()] is not none
      and departures[hint.partner()] is not none
  }

  // There's a hint whenever a loop can be split, and nobody on such a loop leaves any earlier.
  claim every members: List<Int> {
    if can_split(threads, departures, members) {
      result is some(hint) and is_no_later(departures[hint.traveler()], departures[members[0]])
    }
  }

  // It never takes anyone's own bag away, or gambles on a tag that's unread.
  claim if result is some(hint) {
    every who in [hint.traveler(), hint.partner()] {
      threads[who] is not none and threads[who] != who
    }
  }

  // The partner is the one who has the traveler's bag, unless it's too late for that one.
  claim if result is some(hint) {
    threads[hint.partner()] == hint.traveler()
      or departures[hint.members[hint.members.size - 1]] is none
  }

  // If any bump on that loop would give someone their own bag, then this one does.
  claim if result is some(hint) and can_reunite(threads, departures, hint.members) {
    threads[hint.partner()] == hint.traveler() or threads[hint.traveler()] == hint.partner()
  }

  var best: Hint? = none
  for who in 0..threads.size {
    invariant every members: List<Int> {
      if can_split(threads, departures, members) and members[0] < who {
        best is some(hint) and is_no_later(departures[hint.traveler()], departures[members[0]])
      }
    }

    time_left = departures[who] else continue
    if best is some(hint) and departures[hint.traveler()] is some(least) and least <= time_left {
      continue
    }

    members = loop_from(threads, who) else continue
    partner_at = find_partner(members, departures) else continue
    best = Hint { members, partner_at }
  }

  best
}

// The last member has the first one's bag, which makes them the best partner. Failing that, the
// nearest one along the loop may at least get their own back.
fn find_partner(members: [Int], departures: [Duration?]) -> Int? {
  last = members.size - 1
  if last > 0 and departures[members[last]] is not none { return last }
  for at in 1..last {
    if departures[members[at]] is not none { return at }
  }

  none
}
