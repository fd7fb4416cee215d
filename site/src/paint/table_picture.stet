// All that moves on the table.
import browser
import math { pi }
import ../rules/cast { Character }
import ../rules/flex { step_seconds }
import ../rules/forecast { Pace }
import ../rules/game { Game }
import ../rules/look { Look, longest_trail }
import ../rules/pushes { head_of }
import ../rules/tortoise { Tortoise }
import ../rules/vector { Vector }
import ./shapes { Pen, circle, fill, line, stroke }
import ./belly
import ./forecast_picture { paint_forecast }
import ./props
import ./scenery { margin }
import ./shell

// A trail is drawn in pieces of this many points, each fainter than the one after it.
const trail_piece = 20

// `paces` is the forecast for the `chosen` tortoise, which is drawn while that's on its back.
pub fn paint_table(pen: Pen, game: Game, chosen: Int, paces: [Pace], is_see_through: Bool) {
  pen.translate(margin, margin)
  for look in game.looks { paint_trail(pen, look.trail, look.character) }
  if game.attempt.cushion is some(cushion) { props.paint_cushion(pen, cushion.center) }
  for leaf in game.attempt.leaves { props.paint_lettuce(pen, leaf) }
  for pot in game.top.pots { props.paint_pot(pen, pot) }
  paint_choice(pen, game.top.tortoises[chosen], paces)
  for tortoise in game.top.tortoises {
    props.paint_shadow(pen, tortoise.body.center, shell.dome_radius)
  }

  for i, tortoise in game.top.tortoises {
    paint_tortoise(pen, tortoise, game.looks[i], game.is_asleep(i), is_see_through)
    if game.is_asleep(i) {
      props.paint_snores(pen, head_of(tortoise.body).center, F64(game.steps) * step_seconds)
    }
  }

  paint_touch(pen, game)
}

fn paint_trail(pen: Pen, trail: [Vector], character: Character) {
  pen.line_cap = :butt
  for age in 0..trail.size by trail_piece {
    end = trail.size - age
    line(pen, trail[max(0, end - trail_piece - 1)..end])
    stroke(
      pen,
      shell.tint(character, 42, opacity: 0.6 * (1.0 - F64(age) / F64(longest_trail))),
      3.5,
    )
  }

  pen.line_cap = :round
}

fn paint_choice(pen: Pen, tortoise: Tortoise, paces: [Pace]) {
  circle(pen, tortoise.body.center, 60.0)
  fill(pen, "rgb(255 255 255 / 0.4)")
  if tortoise.is_flipped { paint_forecast(pen, tortoise.body, paces) }
}

pub fn paint_tortoise(
  pen: Pen,
  tortoise: Tortoise,
  look: Look,
  is_asleep: Bool,
  is_see_through: Bool,
) {
  body = tortoise.body
  pen.save()
  pen.translate(body.center.x, body.center.y)
  pen.rotate(body.heading)

  // It rises toward us as it rolls over, and past halfway this scale mirrors it.
  rise = 1.0 + 0.25 * (pi * look.roll).sin()
  pen.scale(rise, rise * (pi * look.roll).cos())
  if look.roll > 0.5 {
    belly.paint_underside(pen, tortoise, look.character)
  } else {
    shell.paint_limbs(pen, tortoise)
    if is_asleep { shell.paint_shut_eyes(pen) } else { shell.paint_eyes(pen) }
    if is_see_through {
      shell.paint_glass_dome(pen, look.character)
      belly.paint_tufts(pen, tortoise)
    } else {
      shell.paint_dome(pen, look.character, body.heading)
    }
  }

  pen.restore()
}

fn paint_touch(pen: Pen, game: Game) {
  match game.touch {
    :scrubbing(scrub) => for ring in 1..=3 {
      circle(pen, scrub.pointer, F64(ring) * (9.0 + 9.0 * game.shake.abs()))
      stroke(pen, "rgb(110 65 20 / {0.5 / F64(ring)})", 2.5)
    }
    :pushing(hand) => {
      grip = game.top.tortoises[hand.tortoise].body.to_table(hand.grip)
      line(pen, [grip, hand.target])
      stroke(pen, "#fffaf0", 3.0)
      circle(pen, grip, 6.0)
      fill(pen, "#fffaf0")
    }
    :pressing(_) | :nothing => {}
  }
}
