// The wooden table and its picket fence, which never change.
import browser
import random
import ../rules/body { table_height, table_width }
import ../rules/vector { Vector }
import ./shapes { Pen, at, circle, fill, hsl, line, oval, polygon, stroke }

// The picture shows this much of the table outside the fence.
pub const margin = 34.0
pub const picture_width = table_width + 2.0 * margin
pub const picture_height = table_height + 2.0 * margin

const plank_count = 6
const picket_spacing = 24.0

pub fn paint_scenery(pen: Pen) {
  for plank in 0..plank_count { paint_plank(pen, plank) }
  pen.translate(margin, margin)
  paint_verge(pen)
  corners = [
    at(0.0, 0.0),
    at(table_width, 0.0),
    at(table_width, table_height),
    at(0.0, table_height),
  ]
  for i, corner in corners { paint_fence(pen, corner, corners[(i + 1) % 4]) }
  for corner in corners { paint_corner_post(pen, corner) }
}

fn paint_plank(pen: Pen, plank: Int) {
  var chance = random.new(u64(plank) + 7)
  height = picture_height / F64(plank_count)
  top = F64(plank) * height
  pen.fill_style = hsl(37, 62, 79 + plank * 2 % 3)
  pen.fill_rect(0, top, picture_width, height + 1.0)

  for _ in 0..22 {
    (y, phase, sway) = (top + chance.float() * height, chance.float() * 6.0, chance.float() * 4.0)
    line(pen, List.filled_by(53, i => at(F64(i) * 20.0, y + (F64(i) * 0.16 + phase).sin() * sway)))
    stroke(pen, hsl(28, 55, 45, opacity: 0.03 + chance.float() * 0.06), 0.6 + chance.float() * 1.6)
  }

  knot = at(chance.float() * picture_width, top + (0.3 + chance.float() * 0.4) * height)
  for ring in 1..=4 {
    oval(pen, knot, F64(ring * ring) * 2.0 + 3.0, F64(ring) * 2.6)
    stroke(pen, hsl(26, 55, 42, opacity: 0.2 / F64(ring)), 1.4)
  }

  line(pen, [at(0.0, top), at(picture_width, top)])
  stroke(pen, hsl(26, 50, 35, opacity: 0.22), 1.2)
}

// A strip of green felt runs round the outside, and the fence casts a little shade inside.
fn paint_verge(pen: Pen) {
  for depth in 1..=5 {
    pen.begin_path()
    pen.rect(0, 0, table_width, table_height)
    stroke(pen, "rgb(70 40 10 / 0.045)", F64(depth) * 6.0)
  }

  pen.begin_path()
  pen.rect(-margin, -margin, picture_width, picture_height)
  pen.rect(0, 0, table_width, table_height)
  pen.fill_style = "#4d8555"
  pen.fill(:evenodd)
}

// The pickets lean outward, as they would from above.
fn paint_fence(pen: Pen, from: Vector, to: Vector) {
  along = (to - from).with_length(1.0)
  outward = at(along.y, -along.x)
  for rail in [7.0, 16.0] {
    line(pen, [from + outward * rail, to + outward * rail])
    stroke(pen, "#cfc6ad", 3.5)
  }

  picket = [at(-6.5, 0.0), at(-6.5, -20.0), at(0.0, -27.0), at(6.5, -20.0), at(6.5, 0.0)]
  for i in 1..((to - from).length() / picket_spacing).round().to_int_clamped(1, 100) {
    foot = from + along * (F64(i) * picket_spacing)
    polygon(pen, picket.map(point => foot + point.turned(along)))
    fill(pen, "#fffaf0")
    stroke(pen, "rgb(40 50 30 / 0.35)", 1.0)
  }
}

fn paint_corner_post(pen: Pen, corner: Vector) {
  center = corner + at(9.0.copysign(corner.x - 1.0), 9.0.copysign(corner.y - 1.0))
  circle(pen, center, 14.0)
  fill(pen, "#fffaf0")
  stroke(pen, "rgb(40 50 30 / 0.35)", 1.0)
  circle(pen, center, 7.0)
  fill(pen, "#e6dcc3")
}
