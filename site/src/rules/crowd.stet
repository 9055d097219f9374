// How the travelers move, and when they collide. It knows nothing of their bags.
import random { Rng }
import ./contact { hair, walk_until_contact }
import ./escape
import ./hall
import ./steam { Vent }
import ./vector { Vector }
import ./walker { Route, Walker, apology_time }

const personal_space = 48.0
const dodge_range = 85.0
const recoil_speed = 60.0

pub data Collision { mover: Int, other: Int }

pub data Crowd { walkers: List<Walker> = [], rng: Rng }

pub spec fn is_between_two_here(collision: Collision, walkers: [Walker]) -> Bool {
  collision.mover != collision.other
    and 0 <= collision.mover < walkers.size
    and 0 <= collision.other < walkers.size
    and walkers[collision.mover].is_here()
    and walkers[collision.other].is_here()
}

pub spec fn nobody_comes_back(before: [Walker], after: [Walker]) -> Bool {
  after.size == before.size
    and (every who in 0..before.size { before[who].is_here() or not after[who].is_here() })
}

pub spec fn Crowd.both_apologize(self, collision: Collision) -> Bool {
  0 <= collision.mover < @walkers.size
    and 0 <= collision.other < @walkers.size
    and @walkers[collision.mover].is_apologizing()
    and @walkers[collision.other].is_apologizing()
}

pub spec fn Crowd.ends_routes(self, collision: Collision) -> Bool {
  every who, walker in @walkers {
    (who != collision.mover and who != collision.other) or walker.plan is not :nudged(_)
  }
}

pub spec fn follow_only_those_here(walkers: [Walker]) -> Bool {
  every walker in walkers {
    if walker.plan is :nudged(route) and route.end is :person(other) {
      0 <= other < walkers.size and walkers[other].is_here()
    }
  }
}

// Whether nobody who's on their way to their train, before its whistle, has stepped into steam.
pub spec fn keeps_boarders_out(before: [Walker], after: [Walker], vents: [Vent]) -> Bool {
  after.size == before.size
    and (every who, walker in after {
      if walker.is_boarding() {
        before[who].is_boarding()
          and (steam.is_in_steam(before[who].position, vents)
            or not steam.is_in_steam(walker.position, vents))
      }
    })
}

// Moves everyone a step, and returns the collisions in the order that they happened.
pub fn Crowd.advance(edit self, elapsed: Duration, vents: [Vent]) -> List<Collision> {
  claim nobody_comes_back(old @walkers, @walkers)
  claim every collision in result { is_between_two_here(collision, old @walkers) }
  claim if elapsed < apology_time {
    every collision in result { @both_apologize(collision) }
  }

  // A collision stops both travelers, so neither runs into anyone else, or into the other again.
  claim if elapsed < apology_time {
    every later, collision in result {
      every earlier in 0..later {
        collision.mover != result[earlier].mover and collision.mover != result[earlier].other
      }
    }
  }

  // A bump ends the route of both who are in it.
  claim every collision in result { @ends_routes(collision) }

  claim keeps_boarders_out(old @walkers, @walkers, vents)
  claim if follow_only_those_here(old @walkers) { follow_only_those_here(@walkers) }

  var collisions = List<Collision>()
  for who in 0..@walkers.size {
    // Each traveler's turn keeps what's claimed of the whole step.
    invariant nobody_comes_back(old @walkers, @walkers)
    invariant every collision in collisions { is_between_two_here(collision, old @walkers) }
    invariant keeps_boarders_out(old @walkers, @walkers, vents)
    invariant if follow_only_those_here(old @walkers) { follow_only_those_here(@walkers) }
    invariant every collision in collisions { @ends_routes(collision) }

    // An apology that began in this step runs down only at its traveler's own turn.
    invariant if elapsed < apology_time {
      every collision in collisions {
        @both_apologize(collision)
          and collision.mover < who
          and (collision.other < who or @walkers[collision.other].apology_left == apology_time)
      }
    }

    if not @walkers[who].is_here() { continue }
    if @walkers[who].is_apologizing() {
      @step_back(who, elapsed, vents)
    } else if @walkers[who].plan is :rest(time_left) {
      @rest(who, time_left - elapsed)
    } else if @way_out(who, vents) is some(exit) {
      @walk_out(who, exit, elapsed)
    } else if @walk(who, elapsed, vents) is some(other) {
      collisions.push(Collision { mover: who, other })
    }
  }

  collisions
}

fn Crowd.goal(self, who: Int, vents: [Vent]) -> Vector {
  match @walkers[who].plan {
    :enter(spot) | :stroll(spot) | :drift(spot) | :make_way(spot) => spot
    :nudged(route) => @next_stop(who, route, vents)
    :board => steam.detour(@walkers[who].position, hall.door(@walkers[who].platform), vents)
    :run => hall.door(@walkers[who].platform)
    :rest(_) | :gone => @walkers[who].position
  }
}

fn Crowd.next_stop(self, who: Int, route: Route, vents: [Vent]) -> Vector {
  if route.bends.first() is some(bend) { return bend }
  there = match route.end {
    :spot(spot) => return spot
    :person(other) => @walkers[other].position
  }

  // To head straight for someone in a cloud would point them out, until it hides the walker too.
  cloud = vents.first_where(vent => vent.hides(there) and not vent.hides(@walkers[who].position))
  cloud?.center else hall.nearest_on_floor(there)
}

fn Crowd.step_back(edit self, who: Int, elapsed: Duration, vents: [Vent]) {
  walker = @walkers[who]
  slowing = walker.apology_left.float_seconds() / apology_time.float_seconds()
  next =
    step_from(walker.position, walker.recoil * (recoil_speed * slowing * elapsed.float_seconds()))
  if @has_room(who, next, vents) { @walkers[who].position = next }
  @walkers[who].apology_left -= elapsed
}

// Whether a careful step would crowd nobody, nor take someone's own bag into the steam.
fn Crowd.has_room(self, who: Int, next: Vector, vents: [Vent]) -> Bool {
  enters_steam =
    steam.is_in_steam(next, vents) and not steam.is_in_steam(@walkers[who].position, vents)
  not (enters_steam and @walkers[who].is_boarding())
    and @approached(who, next, personal_space).is_empty()
}

fn Crowd.rest(edit self, who: Int, time_left: Duration) {
  here = @walkers[who].position
  @walkers[who].plan = if time_left > 0s {
    :rest(time_left)
  } else if @walkers[who].is_reading {
    :drift(@random_spot())
  } else {
    :stroll(@quiet_spot_near(here))
  }
}

// Where someone with their own bag can get straight out of the steam that's around them.
fn Crowd.way_out(self, who: Int, vents: [Vent]) -> Vector? {
  if not @walkers[who].is_boarding() { return none }
  here = @walkers[who].position
  vent = try vents.first_where(vent => vent.threatens(here))
  var people = List<Vector>()
  for other, walker in @walkers {
    if other != who and walker.is_here() { people.push(walker.position) }
  }

  escape.exit(here, vent, people)
}

// The way is clear, and there may be no time to dodge or to keep a polite distance.
fn Crowd.walk_out(edit self, who: Int, exit: Vector, elapsed: Duration) {
  edit walker = @walkers[who]
  way = exit - walker.position
  walker.position += way.limited_to(walker.plan.speed * elapsed.float_seconds())
  walker.face(way.unit())
}

// Returns whoever this step ran into.
fn Crowd.walk(edit self, who: Int, elapsed: Duration, vents: [Vent]) -> Int? {
  require @walkers[who].is_here()
  claim nobody_comes_back(old @walkers, @walkers)
  claim if result is some(other) {
    is_between_two_here(Collision { mover: who, other }, old @walkers)
  }

  claim keeps_boarders_out(old @walkers, @walkers, vents)
  claim if follow_only_those_here(old @walkers) { follow_only_those_here(@walkers) }
  claim every anyone, walker in @walkers {
    walker.plan is not :nudged(_) or (old @walkers)[anyone].plan is :nudged(_)
  }

  claim if result is some(other) { @ends_routes(Collision { mover: who, other }) }
  claim every anyone in 0..@walkers.size {
    @walkers[anyone].apology_left
      == if result == anyone or (anyone == who and result is not none) {
        apology_time
      } else {
        (old @walkers)[anyone].apology_left
      }
  }

  stride = @pass_bends(who, @walkers[who].plan.speed * elapsed.float_seconds())
  (plan, here, goal) = (@walkers[who].plan, @walkers[who].position, @goal(who, vents))
  heading = @heading(who, goal)

  // A route is walked to its very end and no farther, since that's what its forecast covers.
  is_last_step = plan is :nudged(_) and here.distance_to(goal) <= stride
  next = if is_last_step { goal } else { step_from(here, heading * stride) }
  is_blocked = plan.is_careful and not @has_room(who, next, vents)

  // Those who board would wait for each other forever, so one who gets no nearer steps aside.
  if plan is :board and (is_blocked or next.distance_to(goal) >= here.distance_to(goal)) {
    @walkers[who].plan = :make_way(@spot_beside(here))
    return none
  }

  if is_blocked {
    @walkers[who].plan = :rest(500ms)
    return none
  }

  // A step that ends in a collision isn't taken, so it can't reach anyone beyond.
  if not plan.is_careful and @first_in_the_way(who, next) is some(other) {
    there = @walkers[other].position
    @walkers[who].apologize_to(there)
    @walkers[other].apologize_to(here)
    return other
  }

  @walkers[who].position = next
  @walkers[who].face(heading)
  @stop_if_arrived(who, goal, if plan is :nudged(_) { 0.0 } else { stride })
  none
}

// Takes someone on a route to each bend that this stride reaches with nobody in the way, so that
// they cut no corner. Returns what's left of the stride.
fn Crowd.pass_bends(edit self, who: Int, stride: F64) -> F64 {
  claim if follow_only_those_here(old @walkers) { follow_only_those_here(@walkers) }

  var left = stride
  while @walkers[who].plan is :nudged(route) and route.bends.first() is some(bend) {
    gap = @walkers[who].position.distance_to(bend)
    if gap > left or @first_in_the_way(who, bend) is not none { break }
    left -= gap
    @walkers[who].position = bend
    if edit @walkers[who].plan is :nudged(rest) { _ = rest.bends.remove(0) }
  }

  left
}

fn Crowd.first_in_the_way(self, who: Int, next: Vector) -> Int? {
  claim if result is some(other) {
    0 <= other < @walkers.size and other != who and @walkers[other].is_here()
  }

  here = @walkers[who].position
  var first: Int? = none, nearest = here.distance_to(next)
  for other, walker in @walkers {
    if other == who or not walker.is_here() { continue }
    walk = walk_until_contact(here, next, walker.position) else continue
    if walk < nearest - hair { (first, nearest) = (other, walk) }
  }

  first
}

fn Crowd.stop_if_arrived(edit self, who: Int, goal: Vector, stride: F64) {
  walker = @walkers[who]
  if walker.plan is :board | :run {
    if hall.is_in_doorway(walker.position, walker.platform) { @depart(who) }
  } else if walker.position.distance_to(goal) <= stride {
    @come_to_rest(who)
  }
}

// Every route to a traveler ends as they go through their door.
fn Crowd.depart(edit self, who: Int) {
  claim if follow_only_those_here(old @walkers) { follow_only_those_here(@walkers) }

  // Only plans change, and nobody's but theirs and their followers'.
  claim @walkers.size == old @walkers.size and not @walkers[who].is_here()
  claim every anyone, walker in old @walkers {
    identical(@walkers[anyone], Walker { ..walker, plan: @walkers[anyone].plan })
      and (anyone == who
        or identical(@walkers[anyone], walker)
        or (walker.is_following(who) and @walkers[anyone].plan is :rest(_)))
  }

  @walkers[who].plan = :gone
  for other in 0..@walkers.size {
    invariant every earlier in 0..other { not @walkers[earlier].is_following(who) }

    if @walkers[other].is_following(who) { @come_to_rest(other) }
  }
}

fn Crowd.come_to_rest(edit self, who: Int) {
  @walkers[who].plan = :rest(1ms * @rng.between(1500, 4500))
}

// Those who'd be within `range` of a step to `next`, and nearer than they are now.
fn Crowd.approached(self, who: Int, next: Vector, range: F64) -> List<Int> {
  claim every other in result {
    0 <= other < @walkers.size and other != who and @walkers[other].is_here()
  }

  var found = List<Int>()
  for other, walker in @walkers {
    if other == who or not walker.is_here() { continue }
    gap = walker.position.distance_to(next)
    if gap < range and gap < walker.position.distance_to(@walkers[who].position) {
      found.push(other)
    }
  }

  found
}

fn Crowd.heading(self, who: Int, goal: Vector) -> Vector {
  here = @walkers[who].position
  ahead = (goal - here).unit()
  if not @walkers[who].plan.dodges { return ahead }

  var heading = ahead
  for other in @approached(who, here + ahead, dodge_range) {
    toward = @walkers[other].position - here
    urgency = (dodge_range - toward.length()) / (dodge_range - personal_space)
    aside = toward.unit().turned()
    heading += (if aside.dot(ahead) >= 0.0 { aside } else { aside * -1.0 }) * urgency
    heading -= toward.unit() * (urgency * 1.2 * toward.unit().dot(ahead))
  }

  heading.unit()
}

pub fn Crowd.quiet_spot(edit self) -> Vector {
  spots = @random_spots(25)
  @roomiest(spots)
}

fn Crowd.quiet_spot_near(edit self, here: Vector) -> Vector {
  nearest = @random_spots(30).sorted_by(spot => spot.distance_to(here))
  @roomiest(nearest[..8])
}

fn Crowd.spot_beside(edit self, here: Vector) -> Vector {
  offset = Vector { x: F64(@rng.between(-50, 50)), y: F64(@rng.between(-50, 50)) }
  hall.nearest_on_floor(here + offset)
}

// Heading for wherever is farthest from everyone keeps the crowd spread out.
fn Crowd.roomiest(self, spots: [Vector]) -> Vector {
  spots.max_by(spot => @elbow_room(spot)) else panic("there are no spots to choose from")
}

fn Crowd.elbow_room(self, spot: Vector) -> F64 {
  gaps =
    @walkers.filter(walker => walker.is_here()).map(walker => walker.position.distance_to(spot))
  gaps.min() else hall.width
}

fn Crowd.random_spots(edit self, count: Size) -> List<Vector> {
  List.filled_by(count, _ => @random_spot())
}

// People keep clear of the doors and the walls unless they have a reason not to.
fn Crowd.random_spot(edit self) -> Vector {
  Vector { x: F64(@rng.between(90, 870)), y: F64(@rng.between(235, 550)) }
}

// The walls stop a step, though someone who's still in the street may walk in.
fn step_from(here: Vector, step: Vector) -> Vector {
  next = here + step
  inside = hall.nearest_on_floor(next)
  Vector { x: inside.x, y: max(inside.y, min(next.y, here.y)) }
}
