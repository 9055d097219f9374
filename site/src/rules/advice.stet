// What the hint button says to do next.
import ./hint
import ./loops { is_loop }
import ./station { Station }

pub type Advice = bump(mover: Int, urgent: Int) | peek(Int) | wait

pub spec fn can_split(station: Station, members: [Int]) -> Bool {
  is_loop(station.threads(), members)
    and station.can_nudge(members[0])
    and (any at in 1..members.size { station.can_nudge(members[at]) })
}

// With no known loop to split, the best move is to find one.
pub fn for_station(station: Station) -> Advice {
  // These are `hint.choose`'s promises, in terms of the station's own clocks.
  claim every members: List<Int> {
    if can_split(station, members) {
      result is :bump(_, urgent) and station.time_left(urgent) <= station.time_left(members[0])
    }
  }

  claim if result is :bump(mover, urgent) {
    mover != urgent
      and station.can_nudge(mover)
      and station.can_nudge(urgent)
      and (any members: List<Int> {
        is_loop(station.threads(), members) and members[0] == urgent and members.has(mover)
      })
  }

  departures = List.filled_by(station.threads().size, who => {
    if station.can_nudge(who) { some(station.time_left(who)) } else { none }
  })

  if hint.choose(station.threads(), departures) is some(split) {
    return :bump(split.partner(), split.traveler())
  }

  unread =
    station.in_sight().filter(who => station.can_nudge(who) and station.threads()[who] is none)

  // The loose end of a thread comes first, since a peek there may close a loop.
  who = unread.min_by(who => (not station.threads().has(who), station.time_left(who)))
    else return :wait
  :peek(who)
}
