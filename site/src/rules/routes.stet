// Walking the route that a nudge gave. Nobody on a route dodges or stops short.
import ./crowd { Crowd }
import ./hall
import ./steam { Vent }
import ./vector { Vector }
import ./walker { Route, Walker }

pub spec fn follow_only_those_here(walkers: [Walker]) -> Bool {
  every walker in walkers {
    if walker.plan is :nudged(route) and route.end is :person(other) {
      0 <= other < walkers.size and walkers[other].is_here()
    }
  }
}

// Returns whoever this stride ran into.
pub fn walk(edit crowd: Crowd, who: Int, stride: F64, vents: [Vent]) -> Int? {
  left = pass_bends(edit crowd, who, stride)
  :nudged(route) = crowd.walkers[who].plan else panic("they aren't on a route")
  stop = next_stop(crowd, who, route, vents)

  // A route is walked to its very end and no farther, since that's what its forecast covers.
  var step = crowd.step_toward(who, stop, left)
  if crowd.walkers[who].position.distance_to(stop) <= left { step.to = stop }
  if crowd.barge(who, step) is some(other) { return other }

  // Rounding can land a step just on a bend, which is README.md's rare stop at a bend.
  if step.to == stop { crowd.come_to_rest(who) }
  none
}

// Takes someone on a route to each bend that this stride reaches with nobody in the way, so that
// they cut no corner. Returns what's left of the stride.
fn pass_bends(edit crowd: Crowd, who: Int, stride: F64) -> F64 {
  claim if follow_only_those_here(old crowd.walkers) { follow_only_those_here(crowd.walkers) }

  var left = stride
  while crowd.walkers[who].plan is :nudged(route) and route.bends.first() is some(bend) {
    gap = crowd.walkers[who].position.distance_to(bend)
    if gap > left or crowd.first_in_the_way(who, bend) is not none { break }
    left -= gap
    crowd.walkers[who].position = bend
    if edit crowd.walkers[who].plan is :nudged(rest) { _ = rest.bends.remove(0) }
  }

  left
}

fn next_stop(crowd: Crowd, who: Int, route: Route, vents: [Vent]) -> Vector {
  if route.bends.first() is some(bend) { return bend }
  there = match route.end {
    :spot(spot) => return spot
    :person(other) => crowd.walkers[other].position
  }

  // To head straight for someone in a cloud would point them out, until it hides the walker too.
  cloud =
    vents.first_where(vent => vent.hides(there) and not vent.hides(crowd.walkers[who].position))
  cloud?.center else hall.nearest_on_floor(there)
}
