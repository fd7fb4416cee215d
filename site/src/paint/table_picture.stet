// All that moves on the table.
import browser
import ../rules/cast { Character }
import ../rules/game { Game, longest_trail }
import ../rules/tortoise { Tortoise }
import ../rules/vector { Vector }
import ./shapes { Pen, at, circle, fill, line, stroke }
import ./scenery { margin }
import ./shell

// A trail is drawn in pieces of this many points, each fainter than the one after it.
const trail_piece = 20

pub fn paint_table(pen: Pen, game: Game) {
  pen.translate(margin, margin)
  for i, trail in game.trails { paint_trail(pen, trail, game.characters[i]) }
  for tortoise in game.top.tortoises { paint_shadow(pen, tortoise.body.center, shell.dome_radius) }
  for i, tortoise in game.top.tortoises { paint_tortoise(pen, tortoise, game.characters[i]) }
  paint_touch(pen, game)
}

fn paint_trail(pen: Pen, trail: [Vector], character: Character) {
  pen.line_cap = :butt
  for age in 0..trail.size by trail_piece {
    end = trail.size - age
    line(pen, trail[max(0, end - trail_piece - 1)..end])
    stroke(
      pen,
      shell.tint(character, 42, opacity: 0.6 * (1.0 - F64(age) / F64(longest_trail))),
      3.5,
    )
  }

  pen.line_cap = :round
}

fn paint_shadow(pen: Pen, center: Vector, radius: F64) {
  for spread in [0.0, 3.0, 6.0] {
    circle(pen, center + at(4.0, 6.0), radius + spread)
    fill(pen, "rgb(70 40 10 / 0.1)")
  }
}

fn paint_tortoise(pen: Pen, tortoise: Tortoise, character: Character) {
  body = tortoise.body
  pen.save()
  pen.translate(body.center.x, body.center.y)
  pen.rotate(body.heading)
  shell.paint_limbs(pen, tortoise)
  shell.paint_eyes(pen)
  shell.paint_dome(pen, character, body.heading)
  pen.restore()
}

fn paint_touch(pen: Pen, game: Game) {
  match game.touch {
    :scrubbing(scrub) => for ring in 1..=3 {
      circle(pen, scrub.pointer, F64(ring) * (9.0 + 9.0 * game.shake.abs()))
      stroke(pen, "rgb(110 65 20 / {0.5 / F64(ring)})", 2.5)
    }
    :pushing(hand) => {
      grip = game.top.tortoises[hand.tortoise].body.to_table(hand.grip)
      line(pen, [grip, hand.target])
      stroke(pen, "#fffaf0", 3.0)
      circle(pen, grip, 6.0)
      fill(pen, "#fffaf0")
    }
    :nothing => {}
  }
}
