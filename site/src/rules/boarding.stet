// Going to a train: carefully with one's own bag, or at a run once the whistle has blown.
import ./crowd { Crowd, Step }
import ./escape { WayOut }
import ./hall
import ./routes { follow_only_those_here }
import ./steam { Vent }
import ./strolling
import ./vector { Vector }
import ./walker { Walker }

// Whether nobody who's on their way to their train, before its whistle, has stepped into steam.
pub spec fn keeps_boarders_out(before: [Walker], after: [Walker], vents: [Vent]) -> Bool {
  after.size == before.size
    and (every who, walker in after {
      if walker.is_boarding() {
        before[who].is_boarding()
          and (steam.is_in_steam(before[who].position, vents)
            or not steam.is_in_steam(walker.position, vents))
      }
    })
}

// A clear way out of the steam comes first, even partway through making way for someone.
pub fn walk(edit crowd: Crowd, who: Int, stride: F64, vents: [Vent]) {
  proved require 0 <= who < crowd.walkers.size and crowd.walkers[who].is_boarding()
  claim keeps_boarders_out(old crowd.walkers, crowd.walkers, vents)

  (here, door) = (crowd.walkers[who].position, crowd.walkers[who].door())
  match way_out(crowd, who, vents) {
    some(:clear(exit)) => walk_out(edit crowd, who, exit, stride)
    _ if crowd.walkers[who].plan is :make_way(spot) =>
      strolling.walk(edit crowd, who, spot, stride, vents)
    some(:hemmed_in(outward)) => head_for(edit crowd, who, outward, stride, vents)
    none => head_for(edit crowd, who, steam.detour(here, door, vents), stride, vents)
  }
}

// This is none for someone who isn't in the steam.
fn way_out(crowd: Crowd, who: Int, vents: [Vent]) -> WayOut? {
  claim (result is not none) == steam.is_in_steam(crowd.walkers[who].position, vents)

  here = crowd.walkers[who].position
  vent = try vents.first_where(vent => vent.threatens(here))
  var people = List<Vector>()
  for other, walker in crowd.walkers {
    if other != who and walker.is_here() { people.push(walker.position) }
  }

  escape.way_out(here, crowd.walkers[who].door(), vent, people)
}

// The way is clear, and there may be no time to dodge or to keep a polite distance.
fn walk_out(edit crowd: Crowd, who: Int, exit: Vector, stride: F64) {
  here = crowd.walkers[who].position
  way = exit - here
  crowd.take_step(who, Step { to: here + way.limited_to(stride), heading: way.unit() })
}

fn head_for(edit crowd: Crowd, who: Int, goal: Vector, stride: F64, vents: [Vent]) {
  here = crowd.walkers[who].position
  step = crowd.step_toward(who, goal, stride)

  // Those who board would wait for each other forever, so one who gets no nearer steps aside.
  if not crowd.has_room(who, step.to, vents)
      or step.to.distance_to(goal) >= here.distance_to(goal) {
    crowd.walkers[who].plan = :make_way(spot_beside(edit crowd, here))
    return
  }

  crowd.take_step(who, step)
  if crowd.walkers[who].is_in_doorway() { depart(edit crowd, who) }
}

fn spot_beside(edit crowd: Crowd, here: Vector) -> Vector {
  offset = Vector { x: F64(crowd.rng.between(-50, 50)), y: F64(crowd.rng.between(-50, 50)) }
  hall.nearest_on_floor(here + offset)
}

// A runner tries to dodge people, but stops for neither them nor the steam. Returns whoever they
// ran into.
pub fn run(edit crowd: Crowd, who: Int, stride: F64) -> Int? {
  step = crowd.step_toward(who, crowd.walkers[who].door(), stride)
  if crowd.barge(who, step) is some(other) { return other }
  if crowd.walkers[who].is_in_doorway() { depart(edit crowd, who) }
  none
}

// Every route to a traveler ends as they go through their door.
fn depart(edit crowd: Crowd, who: Int) {
  claim if follow_only_those_here(old crowd.walkers) { follow_only_those_here(crowd.walkers) }

  // Only plans change, and nobody's but theirs and their followers'.
  claim crowd.walkers.size == old crowd.walkers.size and not crowd.walkers[who].is_here()
  claim every anyone, walker in old crowd.walkers {
    identical(crowd.walkers[anyone], Walker { ..walker, plan: crowd.walkers[anyone].plan })
      and (anyone == who
        or identical(crowd.walkers[anyone], walker)
        or (walker.is_following(who) and crowd.walkers[anyone].plan is :rest(_)))
  }

  crowd.walkers[who].plan = :gone
  for other in 0..crowd.walkers.size {
    invariant every earlier in 0..other { not crowd.walkers[earlier].is_following(who) }

    if crowd.walkers[other].is_following(who) { crowd.come_to_rest(other) }
  }
}
