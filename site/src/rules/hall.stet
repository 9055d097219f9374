// The plan of the concourse. The platform doors are along the top, and the street is below.
import ./timetable { Platform }
import ./vector { Vector }

pub const width = 960.0
pub const height = 620.0

// Where feet may go.
pub const top_left = Vector { x: 45.0, y: 150.0 }
pub const bottom_right = Vector { x: 915.0, y: 580.0 }

// This is far enough below the picture to hide someone's hat.
pub const street_y = 710.0

// Whether feet at this point would be below the picture.
pub fn is_in_street(point: Vector) -> Bool { point.y > height }

pub fn door(platform: Platform) -> Vector {
  Vector { x: 120.0 + 240.0 * F64(Int(platform)), y: top_left.y }
}

// Just beyond a door, where the threads of those who went through it are tied off.
pub fn gate(platform: Platform) -> Vector { door(platform) - Vector { y: 18.0 } }

pub fn nearest_on_floor(point: Vector) -> Vector {
  Vector {
    x: point.x.clamp(top_left.x, bottom_right.x),
    y: point.y.clamp(top_left.y, bottom_right.y),
  }
}

pub fn is_in_doorway(point: Vector, platform: Platform) -> Bool {
  (point.x - door(platform).x).abs() < 50.0 and point.y < top_left.y + 8.0
}
