// What the pointer does in the concourse.
import ./game
import ./rules/aim
import ./rules/hall
import ./rules/vector { Vector }

// The event gives pixels on the screen, and the picture may be drawn at any size.
fn point_of(event: PointerEvent) -> Vector {
  Vector { x: event.x, y: event.y } * (hall.width / event.width)
}

pub fn release(event: PointerEvent) {
  if aim.traveler_at(game.station, point_of(event)) is some(who) { tap(who) }
}

pub fn tap(who: Int) {
  if game.phase == :playing { game.peek(who) }
}
