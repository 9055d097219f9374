// Helpers for the tests that send travelers along routes.
import ./walker { Target }

pub fn point(x: F64, y: F64) -> Vector { Vector { x, y } }

pub fn straight(end: Target) -> Route { Route { end } }

pub fn via(bends: [(F64, F64)], end: Target) -> Route {
  Route { bends: bends.map(((x, y)) => point(x, y)), end }
}
