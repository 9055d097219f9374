// What the hint button says to do next.
import ./hint
import ./station { Station }

pub type Advice = bump(mover: Int, urgent: Int) | peek(Int) | wait

// With no known loop to split, the best move is to find one.
pub fn for_station(station: Station) -> Advice {
  departures = List.filled_by(station.threads().size, who => {
    if station.can_nudge(who) { some(station.time_left(who)) } else { none }
  })

  if hint.choose(station.threads(), departures) is some(split) {
    return :bump(split.partner(), split.traveler())
  }

  unread =
    station.in_sight().filter(who => station.can_nudge(who) and station.threads()[who] is none)

  // The loose end of a thread comes first, since a peek there may close a loop.
  who = unread.min_by(who => (not station.threads().has(who), station.time_left(who)))
    else return :wait
  :peek(who)
}
