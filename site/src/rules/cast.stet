// The tortoises by name, and where each one begins.
import math { tau }
import ./body { Body, table_height, table_width }
import ./styles { hairdo_of }
import ./tortoise { Hairdo }
import ./vector { Vector }

pub table Character | label: Str | hue: Int | saturation: Int {
  mabel             | "Mabel"    | 130      | 48
  dizzy             | "Dizzy"    | 352      | 64
  otto              | "Otto"     | 208      | 62
  pip               | "Pip"      | 44       | 88
  fig               | "Fig"      | 300      | 40
  grandpa           | "Grandpa"  | 24       | 22
}

// Only your own tortoises can be flipped and combed.
pub type Role = yours | on_loan | asleep

pub data Entrant { character: Character, body: Body, hairdo: Hairdo, role: Role = :yours }

// No rhythm moves them all alike.
pub fn own_hairdo(character: Character) -> Hairdo {
  match character {
    :mabel => hairdo_of(:forward, :spin_right, :backward)
    :dizzy => hairdo_of(:spin_right, :circle_left, :spin_left)
    :otto => hairdo_of(:circle_right, :forward, :spin_right)
    :pip => hairdo_of(:still, :backward, :forward)
    :fig => hairdo_of(:forward, :sidle_right, :circle_right)
    :grandpa => hairdo_of(:backward, :spin_left, :circle_left)
  }
}

// The whole cast, in a ring and facing outward.
pub fn everyone() -> List<Entrant> {
  Character.all.map(character => {
    heading = tau * F64(Int(character)) / F64(Character.all.size)
    center = Vector { x: table_width, y: table_height } / 2.0 + Vector.toward(heading) * 135.0
    Entrant { character, body: Body(center, heading), hairdo: own_hairdo(character) }
  })
}
