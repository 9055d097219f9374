// Peeking and nudging. A traveler can be dragged, or tapped and then sent with a second tap.
import ./game
import ./rules/aim { Aim }
import ./rules/hall
import ./rules/vector { Vector }
import ./rules/walker { Target }

// A press that moves fewer screen pixels than this is a tap.
const drag_pixels = 10.0

const sidestep = 130.0

data Press { pointer_id: Int, start: Vector, who: Int?, is_drag: Bool = false }

var press: Press? = none
var pointer: Vector? = none
var picked: Int? = none

// The traveler who's being aimed, so long as they can still be nudged.
pub live aiming: Int? = if @picked is some(who) and game.can_nudge(who) { who } else { none }

pub live target: Target? = @pointer.map(point => aim.target_at(game.station, point))

// The route that the pointer is offering.
pub live offer: Aim? = if @aiming is some(who) and @target is some(end) {
  aim.without_drawing(game.station, who, end)
} else {
  none
}

// A pause ends a gesture, and so does losing the traveler to the steam or their train.
task drop_lost_traveler {
  run while @picked != @aiming or (@press is not none and game.phase != :playing)

  cancel()
}

pub fn cancel() {
  @press = none
  @picked = none
}

// The event gives pixels on the screen, and the picture may be drawn at any size.
fn point_of(event: PointerEvent) -> Vector { pixel_of(event) * (hall.width / event.width) }

fn pixel_of(event: PointerEvent) -> Vector { Vector { x: event.x, y: event.y } }

pub fn pointer_down(event: PointerEvent) {
  if game.phase != :playing or event.button != 0 or @press is not none { return }
  @pointer = point_of(event)
  who = aim.traveler_at(game.station, point_of(event))
  @press = Press { pointer_id: event.id, start: pixel_of(event), who }
}

pub fn pointer_move(event: PointerEvent) {
  if @press is some(other) and other.pointer_id != event.id { return }
  @pointer = point_of(event)
  held = @press else return
  if not held.is_drag
      and held.who is some(who)
      and held.start.distance_to(pixel_of(event)) > drag_pixels {
    @press = Press { ..held, is_drag: true }
    @picked = who
  }
}

pub fn pointer_up(event: PointerEvent) {
  held = @press else return
  if held.pointer_id != event.id { return }
  @press = none
  if not held.is_drag and held.who is some(who) {
    tap(who)
  } else {
    send(aim.target_at(game.station, point_of(event)))
  }
}

pub fn forget_pointer() { @pointer = none }

pub fn tap(who: Int) {
  if @aiming is not none {
    send(:person(who))
  } else if game.station.threads()[who] is none {
    game.peek(who)
  } else {
    pick(who)
  }
}

pub fn pick(who: Int) { @picked = who }

pub fn step_aside(direction: Vector) {
  who = @aiming else return
  send(:spot(game.station.seen_at(who) + direction * sidestep))
}

fn send(to: Target) {
  if @aiming is some(who) {
    game.nudge(who, aim.without_drawing(game.station, who, to).route)
  }

  cancel()
}
