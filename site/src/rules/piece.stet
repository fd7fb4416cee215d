// One of the things that a player lays out on a course, and the room that it takes up.
import ./attempt { leaf_radius }
import ./body { Body, shell_radius }
import ./cast { Character, Entrant, Role }
import ./pushes { Disc, head_of, is_inside_fence, shell_of }
import ./styles { uncombed }
import ./tortoise { Hairdo }
import ./vector { Vector }

// A tortoise that isn't the player's has its own copy of a hairdo.
pub type Part = yours | on_loan(Hairdo) | asleep(Hairdo)

pub fn Part.role(self) -> Role {
  match self {
    :yours => :yours
    :on_loan(_) => :on_loan
    :asleep(_) => :asleep
  }
}

// `facing` is in degrees, clockwise from the right.
pub data Toy { character: Character, facing: Int = 0, part: Part = :yours }

pub type Kind = tortoise(Toy) | pot(radius: Int) | lettuce

// The place is that of its middle, in whole units from the table's top left.
pub data Piece { x: Int, y: Int, kind: Kind }

// A head's place is rounded, by up to about 1e-14. A pot is this much smaller than its radius, so
// that a head which just meets one is never taken to press on it.
const hair = 1e-12

pub fn Piece.toy(self) -> Toy? {
  if @kind is :tortoise(toy) { toy } else { none }
}

pub fn Piece.center(self) -> Vector { Vector { x: F64(@x), y: F64(@y) } }

pub fn Piece.body(self) -> Body {
  degrees = if @kind is :tortoise(toy) { toy.facing } else { 0 }
  Body(@center(), F64(if degrees > 180 { degrees - 360 } else { degrees }).to_radians())
}

// The whole of a pot or a lettuce, or a tortoise's shell.
pub fn Piece.disc(self) -> Disc {
  match @kind {
    :tortoise(_) => shell_of(@body())
    :pot(radius) => Disc { center: @center(), radius: F64(radius) - hair }
    :lettuce => Disc { center: @center(), radius: leaf_radius }
  }
}

pub fn Piece.head(self) -> Disc? {
  if @kind is :tortoise(_) { head_of(@body()) } else { none }
}

pub fn Piece.radius(self) -> F64 {
  match @kind {
    :tortoise(_) => shell_radius
    :pot(radius) => F64(radius)
    :lettuce => leaf_radius
  }
}

fn Piece.touches(self, disc: Disc) -> Bool {
  @disc().touches(disc) or (@head() is some(head) and head.touches(disc))
}

// This goes by the same test as a bump or a bite does in play.
pub fn Piece.overlaps(self, other: Piece) -> Bool {
  @touches(other.disc()) or (other.head() is some(head) and @touches(head))
}

pub fn Piece.is_fenced_in(self) -> Bool {
  is_inside_fence(Disc { center: @center(), radius: @radius() })
    and (if @head() is some(head) { is_inside_fence(head) } else { true })
}

pub fn Piece.entrant(self, toy: Toy) -> Entrant {
  hairdo = match toy.part {
    :yours => uncombed()
    :on_loan(copied) | :asleep(copied) => copied
  }

  Entrant { character: toy.character, body: @body(), hairdo, role: toy.part.role() }
}

// Pieces are kept in this order: the cast, then the pots and then the lettuces, each from the top.
pub fn Piece.rank(self) -> (Int, Int, Int) {
  match @kind {
    :tortoise(toy) => (Int(toy.character), @y, @x)
    :pot(_) => (Character.all.size, @y, @x)
    :lettuce => (Character.all.size + 1, @y, @x)
  }
}

pub fn tortoise_at(
  character: Character,
  x: Int,
  y: Int,
  facing: Int = 0,
  part: Part = :yours,
) -> Piece {
  Piece { x, y, kind: :tortoise(Toy { character, facing, part }) }
}

pub fn pot_at(x: Int, y: Int, radius: Int) -> Piece { Piece { x, y, kind: :pot(radius) } }
pub fn lettuce_at(x: Int, y: Int) -> Piece { Piece { x, y, kind: :lettuce } }
