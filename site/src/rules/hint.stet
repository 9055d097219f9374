// What the hint says to do next. It chooses between split.stet's bump, handover.stet's and a peek.
import ./handover
import ./loops { is_bump, is_loop }
import ./split { Split }
import ./station { Station }

// `urgent` is the first to leave of those on the loop that the bump splits.
pub type Hint =
  | split(mover: Int, target: Int, urgent: Int)
  | hand_over(holder: Int, owner: Int)
  | peek(Int)
  | wait

// Who's to be sent into whom.
pub fn Hint.pair(self) -> (Int, Int)? {
  match self {
    :split(mover, target, _) | :hand_over(mover, target) => (mover, target)
    :peek(_) | :wait => none
  }
}

// Whether two on this known loop aren't running or gone. That's all it takes to be nudged,
// since anyone with a thread is in sight.
pub spec fn can_split(station: Station, members: [Int]) -> Bool {
  is_loop(station.threads(), members)
    and not station.walker(members[0]).is_leaving()
    and (any at in 1..members.size { not station.walker(members[at]).is_leaving() })
}

pub spec fn is_unread(station: Station, who: Int) -> Bool {
  require 0 <= who < station.threads().size

  station.can_nudge(who) and station.threads()[who] is none
}

// Whether a thread that's on no closed loop runs between these two, who are both in sight and not
// running.
spec fn is_handover(station: Station, holder: Int, owner: Int) -> Bool {
  (every who in [holder, owner] {
    0 <= who < station.threads().size
      and station.is_in_sight(who)
      and not station.walker(who).is_leaving()
  })
    and station.threads()[holder] == owner
    and (every members: List<Int> {
      not (is_loop(station.threads(), members) and members.has(holder))
    })
}

// Whether a handover to this owner comes before a peek.
spec fn is_due(station: Station, owner: Int) -> Bool {
  require 0 <= owner < station.threads().size

  station.time_left(owner) <= 20s
    or (every who in 0..station.threads().size { not is_unread(station, who) })
}

// A known loop comes first, even before a handover to someone who's about to leave.
pub fn for_station(station: Station) -> Hint {
  // These are `split.choose`'s promises, in terms of the station's own clocks.
  claim every members: List<Int> {
    if can_split(station, members) {
      result is :split(_, _, urgent) and station.time_left(urgent) <= station.time_left(members[0])
    }
  }

  claim if result is :split(mover, target, urgent) {
    mover != target
      and (every who in [mover, target, urgent] {
        0 <= who < station.threads().size and station.can_nudge(who)
      })
      and (any members: List<Int> {
        is_loop(station.threads(), members)
          and members[0] == urgent
          and members.has(mover)
          and members.has(target)
      })
  }

  // The bump gives the urgent traveler their own bag, unless its holder is leaving.
  claim if result is :split(mover, target, urgent) {
    every holder, bag in station.bags() {
      bag != urgent or (holder == mover and target == urgent) or station.walker(holder).is_leaving()
    }
  }

  // If the bump gets nobody their bag, then no bag on that loop could have got home anyway.
  claim if result is :split(mover, target, urgent) and station.bags()[mover] != target {
    every members: List<Int> {
      if is_loop(station.threads(), members) and members[0] == urgent {
        every who in members {
          station.walker(who).is_leaving() or station.walker(station.bags()[who]).is_leaving()
        }
      }
    }
  }

  // It suggests a peek only at an unread tag, and a wait only when there's none to read.
  claim if result is :peek(who) {
    0 <= who < station.threads().size and is_unread(station, who)
  }

  claim if result is :wait {
    every who in 0..station.threads().size { not is_unread(station, who) }
  }

  // It offers a handover just when one is due, unless there's a loop to split.
  claim if result is :hand_over(holder, owner) {
    is_handover(station, holder, owner) and is_due(station, owner)
  }

  claim every holder in 0..station.threads().size {
    every owner in 0..station.threads().size {
      if is_handover(station, holder, owner) and is_due(station, owner) {
        result is :hand_over(..) | :split(..)
      }
    }
  }

  // No other handover's owner leaves sooner, or at the same time with an earlier name.
  claim every holder in 0..station.threads().size {
    every owner in 0..station.threads().size {
      if result is :hand_over(_, first) and is_handover(station, holder, owner) {
        station.time_left(first) < station.time_left(owner)
          or (station.time_left(first) == station.time_left(owner)
            and station.name(first) <= station.name(owner))
      }
    }
  }

  // Whichever of the two runs into the other, the owner gets their bag and neither loses their own.
  claim if result is :hand_over(holder, owner) {
    station.bags()[holder] != holder
      and station.bags()[owner] != owner
      and (every after: List<Int?> {
        if is_bump(station.tags(), after, holder, owner)
            or is_bump(station.tags(), after, owner, holder) {
          after[owner] == owner
        }
      })
  }

  if best_split(station) is some(it) { return :split(it.mover, it.target, it.urgent()) }
  prove every holder in 0..station.threads().size {
    every owner in 0..station.threads().size {
      if is_handover(station, holder, owner) {
        handover.can_hand_over(station.threads(), departures(station), holder, owner)
      }
    }
  } by {
    prove holder != owner or is_loop(station.threads(), [holder])
  }

  unread = best_peek(station)
  if handover.choose(station.threads(), departures(station), names(station)) is some(first) {
    proof is_on_no_loop(station, first.holder, first.owner)
    if unread is none or station.is_urgent(first.owner) {
      return :hand_over(first.holder, first.owner)
    }
  }

  if unread is some(who) { :peek(who) } else { :wait }
}

// A loop that this thread was on could be split, by the two at its ends.
proof fn is_on_no_loop(station: Station, holder: Int, owner: Int) {
  require every who in [holder, owner] {
    0 <= who < station.threads().size and station.can_nudge(who)
  }

  require holder != owner and station.threads()[holder] == owner
  require every members: List<Int> { not can_split(station, members) }
  claim is_handover(station, holder, owner)

  prove every members: List<Int> {
    not (is_loop(station.threads(), members) and members.has(holder))
  } by {
    if is_loop(station.threads(), members) and members.find(holder) is some(at) {
      loops.listed_from(station.threads(), members, at)
    }
  }
}

pub fn best_split(station: Station) -> Split? {
  split.choose(station.threads(), departures(station))
}

// The loose end of a thread comes first, since a peek there may close a loop.
pub fn best_peek(station: Station) -> Int? {
  unread =
    station.in_sight().filter(who => station.can_nudge(who) and station.threads()[who] is none)
  unread.min_by(who => (not station.threads().has(who), station.time_left(who)))
}

// How long each traveler has left. It's none for someone who can't be nudged, because they're out
// of sight, running for their train or gone. This is public only for secrecy.stet's proof.
pub fn departures(station: Station) -> List<Duration?> {
  List.filled_by(station.threads().size, who => {
    if station.can_nudge(who) { some(station.time_left(who)) } else { none }
  })
}

// This too is public only for secrecy.stet's proof.
pub fn names(station: Station) -> List<Text> {
  List.filled_by(station.threads().size, who => Text(station.name(who)))
}
