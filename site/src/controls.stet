// Peeking and nudging. A traveler's route can be drawn, or they can be tapped and then sent with a
// second tap.
import ./game
import ./picture/pointing { pixel_of, point_of, traveler_on_top }
import ./rules/aim { Aim, Pointer }
import ./rules/sketch { Sketch }
import ./rules/vector { Vector }
import ./rules/walker { Target }

// A press that moves fewer screen pixels than this is a tap.
const drag_pixels = 10.0

const sidestep = 130.0

// `who` is the traveler that it went down on, if any.
data Press { pointer_id: Int, first_pixel: Vector, who: Int?, is_drag: Bool = false }

var press: Press? = none
var pointer: Pointer? = none
var picked: Int? = none

// The line that's being dragged from whoever is picked.
var drawing: Sketch? = none

// The traveler who's being aimed, so long as they can still be nudged.
pub live aiming: Int? = if @picked is some(who) and game.can_nudge(who) { who } else { none }

pub live target: Target? = @pointer.map(it => aim.target_at(game.station, it))

// The route that the pointer is offering. On the traveler who's being aimed, it offers to cancel.
pub live offer: Aim? = if @aiming is some(who) and @target is some(end) and end != :person(who) {
  match @drawing {
    some(line) => aim.as_drawn(game.station, who, line, end)
    none => aim.without_drawing(game.station, who, end)
  }
} else {
  none
}

// A pause ends a gesture, and so does losing the traveler to the steam or their train.
task drop_lost_traveler {
  run while @picked != @aiming or (@press is not none and game.phase != :playing)

  cancel()
}

// People walk under a pointer that's at rest.
task watch_pointer {
  run while game.phase == :playing and @pointer is not none
  restart on game.station.clock

  await next_draw()
  if @pointer is some(resting) { place_pointer(resting.at()) }
}

pub fn cancel() {
  @press = none
  @picked = none
  @drawing = none
}

fn place_pointer(at: Vector) {
  @pointer = if @press is some(held) and not held.is_drag and held.who is some(who) {
    Pointer.pressing(at, who)
  } else {
    Pointer.over(at, traveler_on_top(at))
  }
}

pub fn pointer_down(event: PointerEvent) {
  if game.phase != :playing or event.button != 0 or @press is not none { return }
  at = point_of(event)

  // The marks go as soon as there's a pointer, so only a press can land on one.
  who = aim.traveler_at(game.station, :over(at, traveler_on_top(at, with_marks: true)))
  @press = Press { pointer_id: event.id, first_pixel: pixel_of(event), who }
  place_pointer(at)
}

pub fn pointer_move(event: PointerEvent) {
  if @press is some(other) and other.pointer_id != event.id { return }
  if @press is some(held)
      and not held.is_drag
      and held.who is some(who)
      and held.first_pixel.distance_to(pixel_of(event)) > drag_pixels {
    @press = Press { ..held, is_drag: true }
    @picked = who
    @drawing = Sketch(pointing.to_hall(held.first_pixel, event))
  }

  move_to(point_of(event))
}

fn move_to(point: Vector) {
  if @aiming is some(who) {
    lane = @offer.map(shown => aim.line_of(game.station, who, shown.route)) else []
    if edit @drawing is some(line) {
      line.extend(point, lane, aim.scene_around(game.station, who))
    }
  }

  place_pointer(point)
}

pub fn pointer_up(event: PointerEvent) {
  held = @press else return
  if held.pointer_id != event.id { return }
  @press = none
  if not held.is_drag and held.who is some(who) {
    tap(who)
  } else {
    // If the pointer hasn't moved, the route is the very one whose forecast is showing.
    if @pointer?.at() != point_of(event) { move_to(point_of(event)) }
    if @aiming is some(who) and @offer is some(offer) { game.nudge(who, offer.route) }
    cancel()
  }
}

// A key that holds a door or asks for a hint doesn't interrupt a drawing.
pub fn forget_pointer() {
  if @drawing is none { @pointer = none }
}

pub fn tap(who: Int) {
  if @aiming is not none {
    send(:person(who))
  } else if game.station.threads()[who] is none {
    game.peek(who)
  } else {
    pick(who)
  }
}

pub fn pick(who: Int) {
  if @picked != who { @drawing = none }
  @picked = who
}

pub fn step_aside(direction: Vector) {
  who = @aiming else return
  send(:spot(game.station.seen_at(who) + direction * sidestep))
}

fn send(to: Target) {
  if @aiming is some(who) {
    game.nudge(who, aim.without_drawing(game.station, who, to).route)
  }

  cancel()
}
