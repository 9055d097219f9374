// The most pressing handover. It's worked out from the threads, the names and `departures` alone,
// which hint.stet explains.

pub data Handover { holder: Int, owner: Int }

// Whether one is known to have the other's bag, and it isn't too late for either.
pub spec fn can_hand_over(
  threads: [Int?],
  departures: [Duration?],
  holder: Int,
  owner: Int,
) -> Bool {
  holder != owner
    and threads.get(holder) is some(thread)
    and thread == owner
    and departures.get(holder) is some(some(_))
    and departures.get(owner) is some(some(_))
}

pub spec fn comes_first(departures: [Duration?], names: [Text], one: Int, other: Int) -> Bool {
  departures.get(one) is some(some(time))
    and departures.get(other) is some(some(other_time))
    and names.size == departures.size
    and (time < other_time or (time == other_time and names[one] <= names[other]))
}

// Of the threads between two who can still be nudged, this is the one whose owner leaves first. It
// doesn't look for loops, since the hint splits those before it asks for a handover.
pub fn choose(threads: [Int?], departures: [Duration?], names: [Text]) -> Handover? {
  require departures.size == threads.size and names.size == threads.size
  claim if result is some(it) { can_hand_over(threads, departures, it.holder, it.owner) }
  claim every holder in 0..threads.size {
    every owner in 0..threads.size {
      if can_hand_over(threads, departures, holder, owner) {
        result is some(it) and comes_first(departures, names, it.owner, owner)
      }
    }
  }

  var best: Handover? = none, least = 0s
  for holder, thread in threads {
    invariant if best is some(it) {
      can_hand_over(threads, departures, it.holder, it.owner) and departures[it.owner] == least
    }

    // No thread so far makes a more pressing handover than the best.
    invariant every earlier in 0..holder {
      every owner in 0..threads.size {
        if can_hand_over(threads, departures, earlier, owner) {
          best is some(it) and comes_first(departures, names, it.owner, owner)
        }
      }
    }

    owner = thread else continue
    time_left = departures[owner] else continue
    if owner == holder or departures[holder] is none { continue }
    if best is some(it) and (least, names[it.owner]) <= (time_left, names[owner]) { continue }
    (best, least) = (Handover { holder, owner }, time_left)
  }

  best
}
