// A tortoise's belly and its tufts. These draw in the body's own frame, with its nose along x.
import browser
import math { pi }
import ../rules/cast { Character }
import ../rules/contact { Contact }
import ../rules/cut { Length }
import ../rules/pushes { head_reach }
import ../rules/tortoise { Tortoise }
import ../rules/tuft { Tuft }
import ../rules/vector { Vector }
import ./shapes { Pen, at, circle, fill, segment, stroke }
import ./shell { dome_radius, paint_eyes, paint_limbs, tint }

const bristle_count = 22
const golden_angle = 2.39996

pub table contact_color(contact: Contact) -> Literal {
  :gripping => "#33302b"
  :slipping => "#f5c211"
  :lifted   => "#fffdf6"
}

table bristle_length(length: Length) -> F64 {
  :long   => 17.0
  :medium => 12.0
  :short  => 7.5
}

pub fn paint_underside(pen: Pen, tortoise: Tortoise, character: Character) {
  paint_limbs(pen, tortoise)
  paint_eyes(pen)
  pen.begin_path()
  pen.arc(head_reach + 1.5, 0, 5.5, pi - 0.8, pi + 0.8)
  stroke(pen, "#4c5a26", 1.0)

  circle(pen, Vector {}, dome_radius)
  fill(pen, tint(character, 42))
  stroke(pen, tint(character, 22), 1.4)
  circle(pen, Vector {}, 40.0)
  fill(pen, "#f3e3b8")
  pen.begin_path()
  segment(pen, at(-39.0, 0.0), at(39.0, 0.0))
  for x in [-20.0, 0.0, 20.0] {
    half_width = (39.0 * 39.0 - x * x).sqrt()
    segment(pen, at(x, -half_width), at(x, half_width))
  }

  stroke(pen, "#dfc98f", 0.8)
  paint_tufts(pen, tortoise)
}

// Each tuft stands in a ring whose color is its contact. That changes many times a second, so the
// ring is kept thin.
pub fn paint_tufts(pen: Pen, tortoise: Tortoise) {
  for tuft in tortoise.tufts {
    circle(pen, tuft.root, 7.8)
    fill(pen, contact_color(:lifted))
    stroke(pen, "#c9b176", 0.6)
    circle(pen, tuft.root, 6.8)
    stroke(pen, contact_color(tuft.contact), 2.0)
  }

  for tuft in tortoise.tufts { paint_bristles(pen, tuft) }
}

fn paint_bristles(pen: Pen, tuft: Tuft) {
  length = bristle_length(tuft.cut.length)
  tip = tuft.root + tuft.cut.direction() * (length * tuft.cut.lean() + tuft.swing() * 0.35)
  pen.begin_path()
  for i in 0..bristle_count {
    spread = Vector.toward(F64(i) * golden_angle) * (F64(i + 1) / F64(bristle_count)).sqrt()
    segment(pen, tuft.root + spread * 1.8, tip + spread * (2.4 + length * 0.24))
  }

  stroke(pen, "rgb(40 20 10 / 0.45)", 1.25)
  stroke(pen, tuft.cut.length.color, 0.85)
  circle(pen, tuft.root, 2.1)
  fill(pen, tuft.cut.length.color)
  stroke(pen, "#fffdf6", 0.6)
}
