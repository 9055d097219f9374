import math { pi }

// A position or a direction in the picture's units, with y pointing down.
pub data Vector { x: F64 = 0.0, y: F64 = 0.0 }
pub Vector is vector

pub fn Vector.dot(self, other: Vector) -> F64 { @x * other.x + @y * other.y }
pub fn Vector.length(self) -> F64 { @dot(self).sqrt() }
pub fn Vector.distance_to(self, other: Vector) -> F64 { (other - self).length() }
pub fn Vector.degrees(self) -> F64 { @y.atan2(@x) * 180.0 / pi }

// A quarter turn clockwise.
pub fn Vector.turned(self) -> Vector { Vector { x: -@y, y: @x } }

// A vector of zero has no direction, and stays zero.
pub fn Vector.unit(self) -> Vector {
  if @length() == 0.0 { self } else { self / @length() }
}

pub fn Vector.nearest_between(self, from: Vector, to: Vector) -> Vector {
  ahead = to - from
  along = (self - from).dot(ahead)
  if along >= ahead.dot(ahead) { return to }
  if along <= 0.0 { from } else { from + ahead * (along / ahead.dot(ahead)) }
}

pub fn Vector.limited_to(self, length: F64) -> Vector { @unit() * min(@length(), length) }

pub fn length_of(line: [Vector]) -> F64 {
  List.filled_by(line.size - 1, i => line[i].distance_to(line[i + 1])).sum()
}
