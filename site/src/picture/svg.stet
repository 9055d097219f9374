// Positions as SVG writes them.
import ../rules/vector { Vector }

pub fn point(at: Vector) -> Text { "{at.x.to_fixed(1)} {at.y.to_fixed(1)}" }

pub fn translate(to: Vector) -> Text { "translate({point(to)})" }

pub fn line(points: [Vector]) -> Text { "M {points.map(at => point(at)).join(" L ")}" }
