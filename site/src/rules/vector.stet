// A place, a motion or a force in the plane. As on a canvas, y points down, so a positive angle
// turns clockwise.
pub data Vector { x: F64 = 0.0, y: F64 = 0.0 }
pub Vector is vector

// The direction that's `angle` radians from the x axis, with a length of 1.
pub fn Vector.toward(angle: F64) -> Vector { Vector { x: angle.cos(), y: angle.sin() } }

pub fn Vector.length(self) -> F64 { (@x * @x + @y * @y).sqrt() }
pub fn Vector.angle(self) -> F64 { @y.atan2(@x) }
pub fn Vector.dot(self, other: Vector) -> F64 { @x * other.x + @y * other.y }
pub fn Vector.cross(self, other: Vector) -> F64 { @x * other.y - @y * other.x }

// Turns by the angle of `direction`, which has a length of 1.
pub fn Vector.turned(self, direction: Vector) -> Vector {
  Vector { x: @x * direction.x - @y * direction.y, y: @x * direction.y + @y * direction.x }
}

// Undoes `turned`.
pub fn Vector.turned_back(self, direction: Vector) -> Vector {
  Vector { x: @dot(direction), y: direction.cross(self) }
}

// The same direction at another length. A vector of zero has no direction, and stays zero.
pub fn Vector.with_length(self, length: F64) -> Vector {
  if @length() == 0.0 { self } else { self * (length / @length()) }
}

pub fn Vector.limited_to(self, length: F64) -> Vector {
  if @length() > length { @with_length(length) } else { self }
}

// These lemmas allow for rounding, so each needs its numbers to be of a moderate size.
pub spec fn Vector.is_moderate(self) -> Bool { @x.abs() <= 20_000.0 and @y.abs() <= 20_000.0 }

pub proof fn has_the_length_asked_for(vector: Vector, length: F64) {
  require vector.is_moderate(), vector.length() >= 0.0001, 0.0001 <= length <= 1000.0
  claim (vector.with_length(length).length() - length).abs() <= 1e-9
  claim vector.with_length(length).is_moderate()
}

// The triangle inequality, for a shift along x.
pub proof fn shift_adds_at_most_itself(vector: Vector, shift: F64, radius: F64) {
  require vector.is_moderate(), vector.length() <= radius
  require 0.0 <= shift <= 1000.0, 0.0001 <= radius <= 1000.0
  claim (Vector { x: shift } + vector).length() <= shift + radius + 1e-7

  prove vector.x <= radius + 1e-10
}

pub spec fn Vector.is_no_longer_than_1(self) -> Bool {
  @is_moderate() and @dot(self) <= 1.000000001
}

expect Vector { x: 2.0, y: 1.0 }.turned(Vector { y: 1.0 }) == Vector { x: -1.0, y: 2.0 }
expect Vector { x: -1.0, y: 2.0 }.turned_back(Vector { y: 1.0 }) == Vector { x: 2.0, y: 1.0 }
expect Vector { x: 6.0, y: 8.0 }.limited_to(5.0) == Vector { x: 3.0, y: 4.0 }
expect Vector {}.with_length(5.0) == Vector {}
