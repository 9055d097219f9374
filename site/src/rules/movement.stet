// One step of the clock for the whole crowd, in which each traveler follows their plan.
import ./boarding { keeps_boarders_out }
import ./crowd { Collision, Crowd, is_between_two_here, nobody_comes_back }
import ./routes { follow_only_those_here }
import ./steam { Vent }
import ./strolling
import ./walker { apology_time }

// Moves everyone a step, and returns the collisions in the order that they happened.
pub fn advance(edit crowd: Crowd, elapsed: Duration, vents: [Vent]) -> List<Collision> {
  claim nobody_comes_back(old crowd.walkers, crowd.walkers)
  claim every collision in result { is_between_two_here(collision, old crowd.walkers) }
  claim if elapsed < apology_time {
    every collision in result { crowd.both_apologize(collision) }
  }

  // A collision stops both travelers, so neither runs into anyone else, or into the other again.
  claim if elapsed < apology_time {
    every later, collision in result {
      every earlier in 0..later {
        collision.mover != result[earlier].mover and collision.mover != result[earlier].other
      }
    }
  }

  // A bump ends the route of both who are in it.
  claim every collision in result { crowd.ends_routes(collision) }

  claim keeps_boarders_out(old crowd.walkers, crowd.walkers, vents)
  claim if follow_only_those_here(old crowd.walkers) { follow_only_those_here(crowd.walkers) }

  var collisions = List<Collision>()
  for who in 0..crowd.walkers.size {
    // Each traveler's turn keeps what's claimed of the whole step.
    invariant nobody_comes_back(old crowd.walkers, crowd.walkers)
    invariant every collision in collisions { is_between_two_here(collision, old crowd.walkers) }
    invariant keeps_boarders_out(old crowd.walkers, crowd.walkers, vents)
    invariant if follow_only_those_here(old crowd.walkers) { follow_only_those_here(crowd.walkers) }
    invariant every collision in collisions { crowd.ends_routes(collision) }

    // An apology that began in this step runs down only at its traveler's own turn.
    invariant if elapsed < apology_time {
      every collision in collisions {
        crowd.both_apologize(collision)
          and collision.mover < who
          and (collision.other < who or crowd.walkers[collision.other].apology_left == apology_time)
      }
    }

    if not crowd.walkers[who].is_here() { continue }
    if crowd.walkers[who].is_apologizing() {
      crowd.step_back(who, elapsed, vents)
    } else if follow_plan(edit crowd, who, elapsed, vents) is some(other) {
      collisions.push(Collision { mover: who, other })
    }
  }

  collisions
}

// Returns whoever this traveler ran into.
fn follow_plan(edit crowd: Crowd, who: Int, elapsed: Duration, vents: [Vent]) -> Int? {
  require crowd.walkers[who].is_here()
  claim nobody_comes_back(old crowd.walkers, crowd.walkers)
  claim if result is some(other) {
    is_between_two_here(Collision { mover: who, other }, old crowd.walkers)
  }

  claim keeps_boarders_out(old crowd.walkers, crowd.walkers, vents)
  claim if follow_only_those_here(old crowd.walkers) { follow_only_those_here(crowd.walkers) }
  claim every anyone, walker in crowd.walkers {
    walker.plan is not :nudged(_) or (old crowd.walkers)[anyone].plan is :nudged(_)
  }

  claim if result is some(other) { crowd.ends_routes(Collision { mover: who, other }) }
  claim every anyone in 0..crowd.walkers.size {
    crowd.walkers[anyone].apology_left
      == if result == anyone or (anyone == who and result is not none) {
        apology_time
      } else {
        (old crowd.walkers)[anyone].apology_left
      }
  }

  stride = crowd.walkers[who].plan.speed * elapsed.float_seconds()
  match crowd.walkers[who].plan {
    :rest(time_left) => strolling.rest(edit crowd, who, time_left - elapsed)
    :enter(spot) | :stroll(spot) => strolling.walk(edit crowd, who, spot, stride, vents)
    :drift(spot) => return strolling.drift(edit crowd, who, spot, stride)
    :nudged(_) => return routes.walk(edit crowd, who, stride, vents)
    :board | :make_way(_) => boarding.walk(edit crowd, who, stride, vents)
    :run => return boarding.run(edit crowd, who, stride)
    :gone => {}
  }

  none
}
