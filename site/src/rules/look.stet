// How a tortoise looks on the table. None of this affects how it moves.
import ./cast { Character, Entrant, Role }
import ./footfalls { Footfalls }
import ./tortoise { Tortoise }
import ./vector { Vector }

// A trail gets a new point each time that the tail has moved this far.
const trail_spacing = 6.0
pub const longest_trail = 240
const tail = Vector { x: -50.0 }

const rolling_seconds = 0.3

// `roll` runs from 0, on its feet, to 1, on its back.
pub data Look {
  character: Character,
  role: Role,
  trail: List<Vector>,
  roll: F64 = 0.0,
  footfalls: Footfalls = Footfalls {},
}

pub fn Look.new(entrant: Entrant) -> Look {
  Look { character: entrant.character, role: entrant.role, trail: [entrant.body.to_table(tail)] }
}

pub fn Look.follow(edit self, tortoise: Tortoise, seconds: F64) {
  rolled = seconds / rolling_seconds
  @roll = (@roll + if tortoise.is_flipped { rolled } else { -rolled }).clamp(0.0, 1.0)

  spot = tortoise.body.to_table(tail)
  if @trail.last() is some(last) and (spot - last).length() < trail_spacing { return }
  @trail.push(spot)
  if @trail.size > longest_trail { _ = @trail.remove(0) }
}
