// What travelers do when they're left alone: they rest, choose a spot and walk to it.
import ./crowd { Crowd }
import ./hall
import ./steam { Vent }
import ./vector { Vector }

pub fn rest(edit crowd: Crowd, who: Int, time_left: Duration) {
  here = crowd.walkers[who].position
  crowd.walkers[who].plan = if time_left > 0s {
    :rest(time_left)
  } else if crowd.walkers[who].is_reading {
    :drift(random_spot(edit crowd))
  } else {
    :stroll(quiet_spot_near(edit crowd, here))
  }
}

// Someone who looks where they're going stops short of anyone in the way.
pub fn walk(edit crowd: Crowd, who: Int, spot: Vector, stride: F64, vents: [Vent]) {
  step = crowd.step_toward(who, spot, stride)
  if not crowd.has_room(who, step.to, vents) {
    crowd.walkers[who].plan = :rest(500ms)
    return
  }

  crowd.take_step(who, step)
  if step.to.distance_to(spot) <= stride { crowd.come_to_rest(who) }
}

// A newspaper reader doesn't look. Returns whoever they ran into.
pub fn drift(edit crowd: Crowd, who: Int, spot: Vector, stride: F64) -> Int? {
  step = crowd.step_toward(who, spot, stride)
  if crowd.barge(who, step) is some(other) { return other }
  if step.to.distance_to(spot) <= stride { crowd.come_to_rest(who) }
  none
}

pub fn quiet_spot(edit crowd: Crowd) -> Vector {
  spots = random_spots(edit crowd, 25)
  roomiest(crowd, spots)
}

fn quiet_spot_near(edit crowd: Crowd, here: Vector) -> Vector {
  nearest = random_spots(edit crowd, 30).sorted_by(spot => spot.distance_to(here))
  roomiest(crowd, nearest[..8])
}

// Heading for wherever is farthest from everyone keeps the crowd spread out.
fn roomiest(crowd: Crowd, spots: [Vector]) -> Vector {
  spots.max_by(spot => elbow_room(crowd, spot)) else panic("there are no spots to choose from")
}

fn elbow_room(crowd: Crowd, spot: Vector) -> F64 {
  present = crowd.walkers.filter(walker => walker.is_here())
  present.map(walker => walker.position.distance_to(spot)).min() else hall.width
}

fn random_spots(edit crowd: Crowd, count: Size) -> List<Vector> {
  List.filled_by(count, _ => random_spot(edit crowd))
}

// People keep clear of the doors and the walls unless they have a reason not to.
fn random_spot(edit crowd: Crowd) -> Vector {
  Vector { x: F64(crowd.rng.between(90, 870)), y: F64(crowd.rng.between(235, 550)) }
}
