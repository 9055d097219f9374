// The travelers on the floor, and the single steps that every plan is walked by. It knows nothing
// of their bags. movement.stet gives each traveler their turn.
import random { Rng }
import ./contact { hair, walk_until_contact }
import ./hall
import ./steam { Vent }
import ./vector { Vector }
import ./walker { Walker, apology_time }

const personal_space = 48.0
const dodge_range = 85.0
const recoil_speed = 60.0

pub data Collision { mover: Int, other: Int }

pub data Crowd { walkers: List<Walker> = [], rng: Rng }

// A step that someone is about to take, and the direction that they'd face.
pub data Step { to: Vector, heading: Vector }

pub spec fn is_between_two_here(collision: Collision, walkers: [Walker]) -> Bool {
  collision.mover != collision.other
    and 0 <= collision.mover < walkers.size
    and 0 <= collision.other < walkers.size
    and walkers[collision.mover].is_here()
    and walkers[collision.other].is_here()
}

pub spec fn nobody_comes_back(before: [Walker], after: [Walker]) -> Bool {
  after.size == before.size
    and (every who in 0..before.size { before[who].is_here() or not after[who].is_here() })
}

pub spec fn Crowd.both_apologize(self, collision: Collision) -> Bool {
  0 <= collision.mover < @walkers.size
    and 0 <= collision.other < @walkers.size
    and @walkers[collision.mover].is_apologizing()
    and @walkers[collision.other].is_apologizing()
}

pub spec fn Crowd.ends_routes(self, collision: Collision) -> Bool {
  every who, walker in @walkers {
    (who != collision.mover and who != collision.other) or walker.plan is not :nudged(_)
  }
}

pub fn Crowd.step_toward(self, who: Int, goal: Vector, stride: F64) -> Step {
  heading = @heading(who, goal)
  Step { to: step_from(@walkers[who].position, heading * stride), heading }
}

fn Crowd.heading(self, who: Int, goal: Vector) -> Vector {
  here = @walkers[who].position
  ahead = (goal - here).unit()
  if not @walkers[who].plan.dodges { return ahead }

  var heading = ahead
  for other in @approached(who, here + ahead, dodge_range) {
    toward = @walkers[other].position - here
    urgency = (dodge_range - toward.length()) / (dodge_range - personal_space)
    aside = toward.unit().turned()
    heading += (if aside.dot(ahead) >= 0.0 { aside } else { aside * -1.0 }) * urgency
    heading -= toward.unit() * (urgency * 1.2 * toward.unit().dot(ahead))
  }

  heading.unit()
}

// The walls stop a step, though someone who's still in the street may walk in.
fn step_from(here: Vector, step: Vector) -> Vector {
  next = here + step
  inside = hall.nearest_on_floor(next)
  Vector { x: inside.x, y: max(inside.y, min(next.y, here.y)) }
}

// Whether a careful step would crowd nobody, nor take someone's own bag into the steam.
pub fn Crowd.has_room(self, who: Int, next: Vector, vents: [Vent]) -> Bool {
  enters_steam =
    steam.is_in_steam(next, vents) and not steam.is_in_steam(@walkers[who].position, vents)
  not (enters_steam and @walkers[who].is_boarding())
    and @approached(who, next, personal_space).is_empty()
}

// Those who'd be within `range` of a step to `next`, and nearer than they are now.
fn Crowd.approached(self, who: Int, next: Vector, range: F64) -> List<Int> {
  claim every other in result {
    0 <= other < @walkers.size and other != who and @walkers[other].is_here()
  }

  var found = List<Int>()
  for other, walker in @walkers {
    if other == who or not walker.is_here() { continue }
    gap = walker.position.distance_to(next)
    if gap < range and gap < walker.position.distance_to(@walkers[who].position) {
      found.push(other)
    }
  }

  found
}

pub fn Crowd.take_step(edit self, who: Int, step: Step) {
  @walkers[who].position = step.to
  @walkers[who].face(step.heading)
}

// Steps without looking, and returns whoever that ran into. A step that ends in a collision isn't
// taken, so it can't reach anyone beyond.
pub fn Crowd.barge(edit self, who: Int, step: Step) -> Int? {
  if @first_in_the_way(who, step.to) is some(other) {
    (here, there) = (@walkers[who].position, @walkers[other].position)
    @walkers[who].apologize_to(there)
    @walkers[other].apologize_to(here)
    return other
  }

  @take_step(who, step)
  none
}

pub fn Crowd.first_in_the_way(self, who: Int, next: Vector) -> Int? {
  claim if result is some(other) {
    0 <= other < @walkers.size and other != who and @walkers[other].is_here()
  }

  here = @walkers[who].position
  var first: Int? = none, nearest = here.distance_to(next)
  for other, walker in @walkers {
    if other == who or not walker.is_here() { continue }
    walk = walk_until_contact(here, next, walker.position) else continue
    if walk < nearest - hair { (first, nearest) = (other, walk) }
  }

  first
}

pub fn Crowd.step_back(edit self, who: Int, elapsed: Duration, vents: [Vent]) {
  walker = @walkers[who]
  slowing = walker.apology_left.float_seconds() / apology_time.float_seconds()
  next =
    step_from(walker.position, walker.recoil * (recoil_speed * slowing * elapsed.float_seconds()))
  if @has_room(who, next, vents) { @walkers[who].position = next }
  @walkers[who].apology_left -= elapsed
}

pub fn Crowd.come_to_rest(edit self, who: Int) {
  @walkers[who].plan = :rest(1ms * @rng.between(1500, 4500))
}
