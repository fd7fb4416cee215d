// What the tinkerer chooses about a tuft: how long it is, and how it's combed.
import bytes { Bytes }
import json { Json }
import ./contact { Slant }
import ./vector { Vector }

// A tuft wakes when the table shakes near its own `hertz`, and a shorter one is quicker.
// `reach` is how far its tip would swing if it lay flat and were wide awake.
pub table Length | hertz: F64 | reach: F64 | color: Literal {
  long           | 2.0        | 22.0       | "#ee6a2c"
  medium         | 4.0        | 13.0       | "#12a5a0"
  short          | 8.0        | 8.5        | "#9565ee"
}

// A link has room for up to 72 of these only as numbers.
pub Length is Bytes {
  fn written_as(self) -> Int { Int(self) }
}

// Degrees clockwise from the tortoise's nose, seen from above.
pub type Bearing = Int where 0 <= it < 360

const toward_tail = 180

pub fn bearing_of(direction: Vector) -> Bearing {
  direction.angle().to_degrees().round().to_int_clamped(-180, 180).floor_mod(360)
}

pub data Cut { length: Length = :long, bearing: Bearing = toward_tail, slant: Slant = 0 }
pub Cut is Json

// The way the tip points, where x is toward the nose and y is toward the tortoise's right.
pub fn Cut.direction(self) -> Vector { Vector.toward(F64(@bearing).to_radians()) }

// How far it leans, from 0 for upright to 1 for flat.
pub fn Cut.lean(self) -> F64 { F64(@slant).to_radians().sin() }

// How far the tip swings each way when the tuft is wide awake.
pub fn Cut.stride(self) -> F64 { @length.reach * @lean() }
