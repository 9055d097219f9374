// Working out what the player is pointing at, and what a nudge there would do.
import ./hall
import ./loops { Effect }
import ./scene { Bystander, Scene }
import ./sketch { Sketch }
import ./smoothing
import ./station { Station }
import ./steam { Vent }
import ./vector { Vector }
import ./walker { Route, Target }
import ./way

// A traveler's position is at their feet, but people point at the middle.
const body_center = Vector { x: 0.0, y: -22.0 }

const reach = 54.0

// A point of the hall. One that's `over` has whoever is drawn on top there. One that's `pressing`
// went down on a traveler and hasn't become a drag, so it stays with them whatever is drawn there.
pub type Pointer = over(at: Vector, on_top: Int?) | pressing(at: Vector, who: Int)

pub fn Pointer.at(self) -> Vector {
  match self {
    :over(at, _) | :pressing(at, _) => at
  }
}

pub fn traveler_at(station: Station, pointer: Pointer) -> Int? {
  // It's never anyone who's hidden or gone, whatever the picture says.
  claim if result is some(who) {
    0 <= who < station.threads().size and station.is_in_sight(who)
  }

  // Someone who's still coming in from the street can't be taken, and nor is their neighbor.
  if pointer is :over(_, some(who)) | :pressing(_, who) {
    return if station.in_sight().has(who) { who } else { none }
  }

  feet = pointer.at() - body_center
  gaps = station.in_sight().map(who => (who, station.seen_at(who).distance_to(feet)))
  (nearest, gap) = try gaps.min_by(it => it.1)
  if gap <= reach { nearest } else { none }
}

pub fn target_at(station: Station, pointer: Pointer) -> Target {
  who = traveler_at(station, pointer) else return :spot(hall.nearest_on_floor(pointer.at()))
  :person(who)
}

pub fn scene_around(station: Station, who: Int) -> Scene {
  // It has everyone else who's in sight, where they really stand, and nobody who isn't.
  claim every it in result.bystanders {
    0 <= it.who < station.threads().size
      and it.who != who
      and station.is_in_sight(it.who)
      and identical(it.feet, station.walker(it.who).position)
  }

  claim every other in 0..station.threads().size {
    other == who
      or not station.is_in_sight(other)
      or (any it in result.bystanders { it.who == other })
  }

  claim identical(result.vents, station.vents())

  others = station.in_sight().filter(other => other != who)
  bystanders = others.map(other => Bystander { who: other, feet: station.seen_at(other) })
  Scene { bystanders, vents: station.vents() }
}

fn end_of(station: Station, target: Target) -> Vector {
  hall.nearest_on_floor(match target {
    :spot(spot) => spot
    :person(who) => station.seen_at(who)
  })
}

// The points that a route passes through, from where its walker now stands.
pub fn line_of(station: Station, who: Int, route: Route) -> List<Vector> {
  bends = route.bends.map(bend => hall.nearest_on_floor(bend))
  [station.seen_at(who)] + bends + [end_of(station, route.end)]
}

// A route that's on offer. With `has_no_way`, it's straight because no way round was found.
pub data Aim { route: Route, has_no_way: Bool = false }

pub fn as_drawn(station: Station, who: Int, sketch: Sketch, end: Target) -> Aim {
  target = if end is :person(other) { some(other) } else { none }
  (feet, scene) = (station.seen_at(who), scene_around(station, who))
  bends = smoothing.bends(sketch.points(), feet, end_of(station, end), target, scene)
  Aim { route: Route { bends, end } }
}

// The route for a nudge that isn't drawn.
pub fn without_drawing(station: Station, who: Int, end: Target) -> Aim {
  // It ends where it was sent, and is straight if that's a spot or no way was found.
  claim identical(result.route.end, end)
  claim if end is :spot(_) or result.has_no_way { result.route.bends.is_empty() }

  straight = Route { end }
  :person(other) = end else return Aim { route: straight }
  if other == who { return Aim { route: straight } }
  target = Bystander { who: other, feet: station.seen_at(other) }
  bends = way.find(scene_around(station, who), station.seen_at(who), target)
    else return Aim { route: straight, has_no_way: true }
  Aim { route: Route { bends, end } }
}

pub type Meeting = clear | blocked(Int) | bump(Int, Effect)

// `steam` is hissing or billowing, and the route is in it before it meets anyone.
pub data Forecast { meeting: Meeting, steam: Vent? }

// What a nudge would do if everyone else stood still, as far as the player can tell.
pub fn forecast(station: Station, who: Int, route: Route) -> Forecast {
  // "Splits a loop" and "Joins two loops" are true of the real bags, for the bump that's aimed.
  claim if result.meeting is :bump(other, effect) {
    route.end == :person(other) and loops.is_true_of(effect, station.tags(), who, other)
  }

  claim if result.meeting is :bump(other, effect) {
    loops.is_sure_if_known(effect, station.threads(), who, other)
  }

  // It names nobody who's hidden.
  claim if result.meeting is :blocked(other) | :bump(other, _) {
    0 <= other < station.threads().size and station.is_in_sight(other)
  }

  found = scene_around(station, who).walk(line_of(station, who, route))
  meeting: Meeting = match found.who {
    none => :clear
    some(struck) if route.end != :person(struck) => :blocked(struck)
    some(struck) => :bump(struck, loops.effect_of_bump(station.threads(), who, struck))
  }

  Forecast { meeting, steam: found.steam }
}
