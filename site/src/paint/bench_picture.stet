// The close-up on the bench, which looks at a tortoise from below with its nose at the top.
import browser
import ../rules/cast { Character }
import ../rules/tortoise { Tortoise }
import ../rules/vector { Vector }
import ./belly { paint_underside }
import ./shapes { Pen }

pub const close_up_width = 130.0
pub const close_up_height = 122.0
const middle = Vector { x: close_up_width / 2.0, y: 66.0 }

// From below, the tortoise's right is on our left. This mirroring is its own inverse.
pub fn mirrored(vector: Vector) -> Vector { Vector { x: -vector.y, y: -vector.x } }

pub fn close_up_to_body(spot: Vector) -> Vector { mirrored(spot - middle) }
pub fn body_to_close_up(spot: Vector) -> Vector { mirrored(spot) + middle }

pub fn paint_close_up(pen: Pen, tortoise: Tortoise, character: Character) {
  pen.transform(0, -1, -1, 0, middle.x, middle.y)
  paint_underside(pen, tortoise, character)
}
