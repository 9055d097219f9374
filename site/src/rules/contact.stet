// When two travelers touch. Walking, forecasts and the search for a way all go by this.
import ./vector { Vector }

// Two travelers collide when one would step nearer than this to the other.
pub const touching = 40.0

// Distances this close count as equal, so that rounding can't part a walk from its forecast.
pub const hair = 0.000001

// How far someone gets before touching a bystander, or none if they'd pass by or walk away.
pub fn walk_until_contact(from: Vector, to: Vector, bystander: Vector) -> F64? {
  ahead = (to - from).unit()
  (along, aside) = ((bystander - from).dot(ahead), (bystander - from).dot(ahead.turned()))
  if along <= 0.0 or aside.abs() >= touching - hair { return none }
  along - (touching * touching - aside * aside).sqrt()
}
