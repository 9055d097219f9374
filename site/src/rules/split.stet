// The bump that splits the known loop with the earliest departure. It's worked out from the threads
// and `departures` alone, which hint.stet explains.
import ./loops { is_loop, loop_from }

// A bump between two of a loop's members. The loop is listed from the one most pressed for time.
pub data Split { members: List<Int>, mover: Int, target: Int } where members.size >= 2

pub fn Split.urgent(self) -> Int { @members[0] }

// Whether this is a known loop whose first member could still be bumped into another of them.
pub spec fn can_split(threads: [Int?], departures: [Duration?], members: [Int]) -> Bool {
  is_loop(threads, members)
    and departures.size == threads.size
    and departures[members[0]] is not none
    and (any at in 1..members.size { departures[members[at]] is not none })
}

// Whether one of these has another's bag, and it isn't too late for either.
spec fn can_reunite(threads: [Int?], departures: [Duration?], members: [Int]) -> Bool {
  any holder in members {
    threads.get(holder) is some(some(owner))
      and departures.get(holder) is some(some(_))
      and departures.get(owner) is some(some(_))
  }
}

pub spec fn is_no_later(a: Duration?, b: Duration?) -> Bool {
  a is some(first) and b is some(second) and first <= second
}

pub fn choose(threads: [Int?], departures: [Duration?]) -> Split? {
  require departures.size == threads.size

  // The two are on one known loop, so `loops.bump_splits` applies, and both are still here.
  claim if result is some(split) {
    is_loop(threads, split.members)
      and split.mover != split.target
      and (every who in [split.urgent(), split.mover, split.target] {
        split.members.has(who) and departures[who] is not none
      })
  }

  // It finds one whenever a loop can be split, and nobody on such a loop leaves any earlier.
  claim every members: List<Int> {
    if can_split(threads, departures, members) {
      result is some(split) and is_no_later(departures[split.urgent()], departures[members[0]])
    }
  }

  // It never takes anyone's own bag away, or gambles on a tag that's unread.
  claim if result is some(split) {
    every who in [split.mover, split.target] { threads[who] is not none and threads[who] != who }
  }

  // The urgent traveler gets their bag, unless it's too late for its holder.
  claim if result is some(split) {
    (split.target == split.urgent() and threads[split.mover] == split.urgent())
      or departures[split.members[split.members.size - 1]] is none
  }

  // If any bump on that loop would give someone their own bag, then this one does.
  claim every members: List<Int> {
    if result is some(split) and is_loop(threads, members) and members[0] == split.urgent() {
      threads[split.mover] == split.target or not can_reunite(threads, departures, members)
    }
  }

  var best: Split? = none
  for who in 0..threads.size {
    invariant every members: List<Int> {
      if can_split(threads, departures, members) and members[0] < who {
        best is some(split) and is_no_later(departures[split.urgent()], departures[members[0]])
      }
    }

    time_left = departures[who] else continue
    if best is some(split) and departures[split.urgent()] is some(least) and least <= time_left {
      continue
    }

    members = loop_from(threads, who) else continue
    pair = find_pair(members, departures)
    prove if can_split(threads, departures, members) { pair is not none }
    (mover, target) = pair else continue
    best = Split { members, mover, target }
  }

  best
}

// Each member has the next one's bag, and the last has the first one's. So the best bump is between
// the last and the first, and the next best is between any two neighbors.
fn find_pair(members: [Int], departures: [Duration?]) -> (Int, Int)? {
  last = members.size - 1
  if last > 0 and departures[members[last]] is not none { return (members[last], members[0]) }
  for at in 1..last {
    (holder, owner) = (members[at - 1], members[at])
    if departures[holder] is not none and departures[owner] is not none { return (holder, owner) }
  }

  // No bag on this loop can get home, though it may still be split.
  for at in 1..last {
    if departures[members[at]] is not none { return (members[at], members[0]) }
  }

  none
}
