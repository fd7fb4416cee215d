// A layout, as it's shown before it's played.
import browser
import ../rules/attempt { Leaf }
import ../rules/look { Look }
import ../rules/piece { Piece }
import ../rules/plan { Plan }
import ../rules/tortoise { Tortoise }
import ./props
import ./scenery { margin }
import ./shapes { Pen, circle, fill, stroke }
import ./shell
import ./table_picture { paint_tortoise }

pub fn paint_plan(pen: Pen, plan: Plan, chosen: Piece?) {
  pen.translate(margin, margin)
  for piece in plan.pieces {
    if piece.toy()?.part is some(:asleep(_)) { props.paint_cushion(pen, piece.center()) }
  }

  if chosen is some(piece) {
    circle(pen, piece.center(), piece.radius() + 14.0)
    fill(pen, "rgb(255 255 255 / 0.5)")
    stroke(pen, "#2f6fd0", 3.0)
  }

  for piece in plan.pieces { paint_piece(pen, piece) }
}

// Over that, a ghost of a piece where it would be put down, which is on red if it can't go there.
pub fn paint_carried(pen: Pen, piece: Piece, landing: Piece, is_clear: Bool) {
  shift = landing.center() - piece.center()
  pen.save()
  pen.translate(shift.x, shift.y)
  circle(pen, piece.center(), piece.radius() + 14.0)
  fill(pen, if is_clear { "rgb(255 255 255 / 0.6)" } else { "rgb(220 40 30 / 0.7)" })
  pen.global_alpha = 0.75
  paint_piece(pen, piece)
  pen.restore()
}

fn paint_piece(pen: Pen, piece: Piece) {
  match piece.kind {
    :tortoise(toy) => {
      entrant = piece.entrant(toy)
      props.paint_shadow(pen, piece.center(), shell.dome_radius)
      tortoise = Tortoise(entrant.body, entrant.hairdo)
      paint_tortoise(pen, tortoise, Look(entrant), entrant.role == :asleep, false)
    }
    :pot(_) => props.paint_pot(pen, piece.disc())
    :lettuce => props.paint_lettuce(pen, Leaf { center: piece.center() })
  }
}
