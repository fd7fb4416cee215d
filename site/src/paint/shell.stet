// A tortoise from above. These draw in the body's own frame, with its nose along x.
import browser
import math { tau }
import ../rules/cast { Character }
import ../rules/pushes { head_radius, head_reach }
import ../rules/tortoise { Tortoise }
import ../rules/vector { Vector }
import ./shapes { Pen, at, circle, fill, hsl, oval, polygon, segment, stroke }

// The shell is drawn a little inside the disc that bumps, which leaves room for the feet.
pub const dome_radius = 43.0

const skin = "#cdd98c"
const skin_edge = "#66753a"

// Each foot is a brush, which follows the tuft that's nearest to it.
const feet = [
  (at(27.0, -32.0), 8), (at(27.0, 32.0), 9), (at(-28.0, -31.0), 6), (at(-28.0, 31.0), 7),
]

pub fn tint(character: Character, lightness: Int, opacity: F64 = 1.0) -> Text {
  hsl(character.hue, character.saturation, lightness, opacity: opacity)
}

pub fn paint_limbs(pen: Pen, tortoise: Tortoise) {
  for (place, nearest) in feet {
    tuft = tortoise.tufts[nearest]
    paint_foot(
      pen,
      place
        + tuft.cut.direction() * (tuft.flex.splay * 2.0 * tuft.cut.lean() + tuft.swing() * 0.25),
    )
  }

  polygon(pen, [at(-40.0, -5.5), at(-53.0, 0.0), at(-40.0, 5.5)])
  paint_skin(pen)
  oval(pen, at(head_reach - 10.0, 0.0), 10.0, 8.0)
  paint_skin(pen)
  oval(pen, at(head_reach - 1.0, 0.0), head_radius + 2.0, head_radius)
  paint_skin(pen)
}

fn paint_skin(pen: Pen) {
  fill(pen, skin)
  stroke(pen, skin_edge, 1.2)
}

fn paint_foot(pen: Pen, place: Vector) {
  outward = place.angle()
  pen.begin_path()
  for bristle in -4..=4 {
    segment(pen, place, place + Vector.toward(outward + F64(bristle) * 0.21) * 14.5)
  }

  stroke(pen, "#a56a32", 1.3)
  oval(pen, place, 9.0, 9.5, angle: outward)
  paint_skin(pen)
}

pub fn paint_eyes(pen: Pen) {
  for side in [-1.0, 1.0] {
    circle(pen, at(head_reach + 3.0, 5.8 * side), 4.0)
    fill(pen, "#fff")
    stroke(pen, skin_edge, 0.8)
    circle(pen, at(head_reach + 4.2, 5.6 * side), 2.3)
    fill(pen, "#20261c")
  }
}

pub fn paint_shut_eyes(pen: Pen) {
  for side in [-1.0, 1.0] {
    pen.begin_path()
    pen.arc(head_reach + 1.5, 5.2 * side, 3.4, -1.2, 1.2)
    stroke(pen, "#20261c", 1.4)
  }
}

pub fn paint_glass_dome(pen: Pen, character: Character) {
  circle(pen, Vector {}, dome_radius - 1.0)
  fill(pen, tint(character, 85, opacity: 0.8))
  stroke(pen, tint(character, 40), 3.5)
}

// The light stays at the top left of the table, so the gloss needs to know the `heading`.
pub fn paint_dome(pen: Pen, character: Character, heading: F64) {
  seam = tint(character, 22)
  circle(pen, Vector {}, dome_radius)
  fill(pen, tint(character, 36))
  stroke(pen, seam, 1.6)
  pen.begin_path()
  for i in 0..18 {
    outward = Vector.toward(tau * (F64(i) + 0.5) / 18.0)
    segment(pen, outward * 35.0, outward * dome_radius)
  }

  stroke(pen, seam, 1.2)
  paint_scutes(pen, character, seam)

  light = at(-13.0, -16.0).turned_back(Vector.toward(heading))
  gloss = pen.create_radial_gradient(light.x, light.y, 1, 0, 0, dome_radius)
  gloss.add_color_stop(0, "rgb(255 255 255 / 0.5)")
  gloss.add_color_stop(0.45, "rgb(255 255 255 / 0.04)")
  gloss.add_color_stop(1, "rgb(0 0 0 / 0.16)")
  circle(pen, Vector {}, dome_radius)
  pen.fill_style = gloss
  pen.fill()
}

// One hexagon in the middle, and six plates round it.
fn paint_scutes(pen: Pen, character: Character, seam: Str) {
  corner = List.filled_by(6, i => Vector.toward(tau * (F64(i) + 0.5) / 6.0))
  circle(pen, Vector {}, 35.0)
  fill(pen, tint(character, 47))
  stroke(pen, seam, 1.6)
  pen.begin_path()
  for outward in corner { segment(pen, outward * 16.0, outward * 35.0) }
  stroke(pen, seam, 1.6)
  polygon(pen, corner.map(outward => outward * 16.0))
  stroke(pen, seam, 1.6)

  pale = tint(character, 64)
  polygon(pen, corner.map(outward => outward * 9.5))
  fill(pen, pale)
  for i in 0..6 {
    plate = [at(19.0, -5.5), at(28.0, -9.5), at(30.0, 0.0), at(28.0, 9.5), at(19.0, 5.5)]
    polygon(pen, plate.map(point => point.turned(Vector.toward(tau * F64(i) / 6.0))))
    fill(pen, pale)
  }
}
