// The known mix-ups as they're shown: which are worth drawing, in what color, and where.
import ./loops
import ./station { Station }
import ./vector { Vector }

// The main colors are the easiest to tell apart. With the spares there's one for each pair in the
// cast, so two loops never have to share.
const main_colors: List<Literal> = ["#e0344b", "#8f3fd6", "#0a9f8f", "#ee8a00", "#1f6fe0"]

const spare_colors: List<Literal> = [
  "#e23fa4", "#7d9c0a", "#2c2a8f", "#c9b000", "#8a1432", "#38b0ea", "#0b5f7a",
]

pub const twine: Literal = "#7b6a55"

// `time_left` is that of the first member to leave, among those whose whistle hasn't blown.
pub data Loop { members: List<Int>, color: Literal, time_left: Duration }

// A curve from a bag's holder to its owner. One that isn't on a known loop has no color.
pub data Thread {
  key holder: Int,
  owner: Int,
  color: Literal?,
  from: Vector,
  bend: Vector,
  to: Vector,
}

// The known loops that still have someone in the concourse, with the most urgent first.
pub fn known_loops(station: Station) -> List<Loop> {
  claim every it in result { loops.is_loop(station.threads(), it.members) }
  claim every members: List<Int> {
    if loops.is_loop(station.threads(), members)
        and members.size >= 2
        and (any who in members { station.walker(who).is_here() }) {
      any it in result { loops.have_same_members(it.members, members) }
    }
  }

  var found = List<Loop>()
  mix_ups = loops.mix_ups(station.threads())
  for done, members in mix_ups {
    invariant every i in 0..done {
      (every who in mix_ups[i] { not station.walker(who).is_here() })
        or (any it in found { it.members == mix_ups[i] })
    }

    if not members.any(who => station.walker(who).is_here()) { continue }
    waiting = members.filter(who => station.can_nudge(who))
    time_left = waiting.map(who => station.time_left(who)).min() else 0s
    found.push(Loop { members, color: free_color(found, members[0]), time_left })
  }

  found.sorted_by(it => it.time_left)
}

// Going by a loop's first member lets it keep its color, usually, as others come and go.
fn free_color(others: [Loop], first_member: Int) -> Literal {
  favorite = main_colors[first_member % main_colors.size]
  choices = [favorite] + main_colors + spare_colors
  choices.first_where(color => others.all(other => other.color != color))
    else panic("there are more loops than pairs")
}

// Every known thread between two travelers, unless it's of no more use to anyone who's here.
pub fn threads(station: Station) -> List<Thread> {
  // No thread is drawn that the player doesn't know, and only one on a closed loop has a color.
  claim every thread in result {
    0 <= thread.holder < station.threads().size and station.threads()[thread.holder] == thread.owner
  }

  claim every thread in result {
    thread.color is none
      or (any members: List<Int> {
        loops.is_loop(station.threads(), members) and members.has(thread.holder)
      })
  }

  // Each runs from its holder to its owner, and has a color if it's on a closed loop.
  claim every thread in result {
    identical(thread.from, station.seen_at(thread.holder))
      and identical(thread.to, station.seen_at(thread.owner))
  }

  claim every thread in result {
    every members: List<Int> {
      if loops.is_loop(station.threads(), members) and members.has(thread.holder) {
        thread.color is not none
      }
    }
  }

  // A known thread is drawn for as long as its holder is here, unless it would have no length.
  claim every holder, tag in station.threads() {
    if tag is some(owner) and owner != holder and station.walker(holder).is_here() {
      station.seen_at(holder) == station.seen_at(owner)
        or (any it in result { it.holder == holder })
    }
  }

  known = known_loops(station)
  var found = List<Thread>()
  for holder, tag in station.threads() {
    owner = tag else continue
    on_loop: read Loop? = known.first_where(it => it.members.has(holder))
    matters = on_loop is not none or [holder, owner].any(who => station.walker(who).is_here())
    if owner == holder or not matters { continue }

    (from, to) = (station.seen_at(holder), station.seen_at(owner))
    if from == to { continue }  // They left by the same door.
    side = if on_loop is some(it) { outside_of(station, it.members) } else { 0.6 }
    bend = (from + to) / 2.0 + ((to - from).turned() * 0.24).limited_to(85.0) * side
    found.push(Thread { holder, owner, color: on_loop?.color, from, bend, to })
  }

  found
}

// Which way a loop's threads should swing to round it out, from -1 for left to 1 for right. That
// goes by its signed area, so it changes smoothly as the loop turns inside out.
fn outside_of(station: Station, members: [Int]) -> F64 {
  if members.size == 2 { return 1.0 }
  var area = 0.0
  for i, who in members {
    next = members[(i + 1) % members.size]
    area += station.seen_at(who).dot(station.seen_at(next).turned()) / 2.0
  }

  (area / 2000.0).clamp(-1.0, 1.0)
}

pub fn Thread.midpoint(self) -> Vector { (@from + @bend * 2.0 + @to) / 4.0 }
