// Where a tortoise stands, and the only way that can change: a shove.
import ./flex { step_seconds }
import ./vector { Vector }

// The table inside its fence. Distances everywhere are in these units.
pub const table_width = 960.0
pub const table_height = 600.0
pub const shell_radius = 46.0

// A toy this light doesn't coast. In each step it gives way in proportion to what shoves it.
const slide_per_force = 30.0 * step_seconds
const turn_per_torque = slide_per_force / 700.0

// A force, with the twist that it gives about the body's center.
pub data Shove { force: Vector = Vector {}, torque: F64 = 0.0 }
pub Shove is vector

// `heading` is the way the nose points, in radians. It counts whole turns too.
pub type Body { pub readonly center: Vector, pub readonly heading: F64 }
  // The shell is always inside the fence.
  claim shell_radius <= @center.x <= table_width - shell_radius
  claim shell_radius <= @center.y <= table_height - shell_radius

pub fn Body.new(center: Vector, heading: F64) -> Body {
  // The fence only moves a shell that would be over it, and then only back to its edge.
  spec x = center.x
  spec y = center.y
  claim x.is_nan() or result.center.x == x.clamp(shell_radius, table_width - shell_radius)
  claim y.is_nan() or result.center.y == y.clamp(shell_radius, table_height - shell_radius)
  claim identical(result.heading, heading)

  Body {
    center: Vector { x: fenced(center.x, table_width), y: fenced(center.y, table_height) },
    heading,
  }
}

// The fence pushes back just hard enough to keep the shell in.
fn fenced(place: F64, size: F64) -> F64 {
  place.max_ignoring_nan(shell_radius).min_ignoring_nan(size - shell_radius)
}

pub fn Body.shoved(self, shove: Shove) -> Body {
  claim if shove == Shove {} { identical(result, self) }

  // It goes the way that it's shoved, by the same amount anywhere on the table.
  claim if shove != Shove {} {
    center = @center + shove.force * slide_per_force
    identical(result, Body(center, @heading + shove.torque * turn_per_torque))
  }

  if shove == Shove {} { return self }
  Body(@center + shove.force * slide_per_force, @heading + shove.torque * turn_per_torque)
}

pub fn Body.facing(self) -> Vector {
  claim identical(result, Vector { x: @heading.cos(), y: @heading.sin() })

  Vector.toward(@heading)
}

// These convert between the table and the body, where x is toward the nose and y to the right.
pub fn Body.to_table(self, spot: Vector) -> Vector {
  spec nose = @facing()
  claim identical(result.x, @center.x + (spot.x * nose.x - spot.y * nose.y))
  claim identical(result.y, @center.y + (spot.x * nose.y + spot.y * nose.x))

  @center + spot.turned(@facing())
}

pub fn Body.from_table(self, spot: Vector) -> Vector { (spot - @center).turned_back(@facing()) }

// The shove from a force that acts at a spot on the table.
pub fn Body.shove_at(self, spot: Vector, force: Vector) -> Shove {
  spec arm = spot - @center
  claim if force == Vector {} {
    result == Shove {}
  } else {
    identical(result, Shove { force, torque: arm.x * force.y - arm.y * force.x })
  }

  if force == Vector {} { return Shove {} }
  Shove { force, torque: (spot - @center).cross(force) }
}
