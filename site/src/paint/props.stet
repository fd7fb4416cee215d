// The things that stand on a puzzle's table.
import browser
import math { tau }
import ../rules/attempt { Leaf, leaf_radius }
import ../rules/pushes { Disc }
import ../rules/vector { Vector }
import ./shapes { Pen, at, circle, fill, hsl, line, oval, stroke }

pub fn paint_shadow(pen: Pen, center: Vector, radius: F64) {
  for spread in [0.0, 3.0, 6.0] {
    circle(pen, center + at(4.0, 6.0), radius + spread)
    fill(pen, "rgb(70 40 10 / 0.1)")
  }
}

// A terracotta pot with a succulent in it, whose color goes by where it stands.
pub fn paint_pot(pen: Pen, pot: Disc) {
  paint_shadow(pen, pot.center, pot.radius)
  circle(pen, pot.center, pot.radius - 1.0)
  fill(pen, "#cf7248")
  stroke(pen, "#8f4526", 1.5)
  circle(pen, pot.center, pot.radius * 0.8)
  fill(pen, "#4a3324")

  hue = 160 + (pot.center.x + 3.0 * pot.center.y).to_int_clamped(0, 9999) % 7 * 6
  for layer, size in [0.76, 0.55, 0.33] {
    for petal in 0..7 {
      angle = tau * (F64(petal) + 0.5 * F64(layer)) / 7.0 + pot.center.x
      reach = pot.radius * size
      oval(
        pen,
        pot.center + Vector.toward(angle) * (reach * 0.55),
        reach * 0.48,
        reach * 0.27,
        angle: angle,
      )
      fill(pen, hsl(hue, 28, 44 + 12 * layer))
      stroke(pen, hsl(hue, 35, 26), 1.0)
    }
  }
}

pub fn paint_lettuce(pen: Pen, leaf: Leaf) {
  if leaf.is_eaten { return paint_crumbs(pen, leaf.center) }
  paint_shadow(pen, leaf.center, leaf_radius - 2.0)
  for layer, size in [1.0, 0.66] {
    for i in 0..5 {
      outward = tau * (F64(i) + 0.5 * F64(layer)) / 5.0
      paint_frill(pen, leaf.center, outward, leaf_radius * size, 46 + 14 * layer)
    }
  }

  circle(pen, leaf.center, 6.0)
  fill(pen, hsl(80, 75, 78))
  stroke(pen, hsl(100, 55, 32), 0.8)
}

// One crinkled leaf, and its rib.
fn paint_frill(pen: Pen, heart: Vector, outward: F64, size: F64, lightness: Int) {
  middle = heart + Vector.toward(outward) * (size * 0.62)
  line(pen, List.filled_by(37, i => {
    angle = tau * F64(i) / 36.0
    middle + Vector.toward(angle + outward) * (size * (0.62 + 0.06 * (9.0 * angle).cos()))
  }))

  fill(pen, hsl(95, 62, lightness))
  stroke(pen, hsl(100, 55, 30), 0.9)
  line(pen, [heart, heart + Vector.toward(outward) * size])
  stroke(pen, hsl(80, 70, 84), 1.3)
}

fn paint_crumbs(pen: Pen, center: Vector) {
  for i in 1..=7 {
    angle = F64(i) * 2.4
    oval(pen, center + Vector.toward(angle) * (5.0 + 2.4 * F64(i)), 3.4, 2.0, angle: 3.0 * angle)
    fill(pen, hsl(95, 55, 48))
  }
}

pub fn paint_cushion(pen: Pen, center: Vector) {
  paint_shadow(pen, center, 72.0)
  circle(pen, center, 74.0)
  fill(pen, "#7c93c9")
  stroke(pen, "#4d6096", 2.0)
  circle(pen, center, 66.0)
  pen.set_line_dash([5.0, 7.0])
  stroke(pen, "#e8edfb", 2.0)
  pen.set_line_dash(List<F64>())
}

// Three letters drift up from a sleeper, one after another.
pub fn paint_snores(pen: Pen, head: Vector, seconds: F64) {
  for i in 0..3 {
    age = (seconds / 3.0 + F64(i) / 3.0).floor_mod(1.0)
    pen.font = "bold {(14.0 + 16.0 * age).round()}px Georgia, serif"
    pen.fill_style = hsl(225, 40, 35, opacity: 1.0 - age)
    pen.fill_text("z", head.x - 22.0 - 34.0 * age, head.y - 14.0 - 56.0 * age)
  }
}
