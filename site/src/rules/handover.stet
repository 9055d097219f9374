// The handover that the hint would offer, which is worked out from the threads, the departure times
// and the names alone.
//
// `departures[who]` is how long a traveler has left. It's none for someone who's out of sight or
// running for the train.

pub data Handover { holder: Int, owner: Int }

// Of the threads between two who can still be nudged, this is the one whose owner leaves first. It
// doesn't look for loops, since the hint splits those before it asks for a handover.
pub fn choose(threads: [Int?], departures: [Duration?], names: [Text]) -> Handover? {
  require departures.size == threads.size and names.size == threads.size

  var best: Handover? = none, least = 0s
  for holder, thread in threads {
    owner = thread else continue
    time_left = departures[owner] else continue
    if owner == holder or departures[holder] is none { continue }
    if best is some(it) and (least, names[it.owner]) <= (time_left, names[owner]) { continue }
    (best, least) = (Handover { holder, owner }, time_left)
  }

  best
}
