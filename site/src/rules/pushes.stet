// The pushes that a tortoise can get: from whatever it touches, from the fence and from a hand.
import ./body { Body, Shove, shell_radius, table_height, table_width }
import ./vector { Vector }

// The force for each unit by which two things are pressed into each other.
const firmness = 3.0

pub const head_radius = 11.0
pub const head_reach = 51.0

// A hand is stronger than a tortoise's grip, but too gentle to force one through another.
const hand_strength = 20.0
const hand_firmness = 0.5

// Everything on the table is made of discs.
pub data Disc { center: Vector, radius: F64 }

pub fn Disc.touches(self, other: Disc) -> Bool {
  spec x = @center.x - other.center.x
  spec y = @center.y - other.center.y
  claim result == ((x * x + y * y).sqrt() < @radius + other.radius)

  (@center - other.center).length() < @radius + other.radius
}

pub fn shell_of(body: Body) -> Disc {
  claim identical(result.center, body.center) and result.radius == shell_radius

  Disc { center: body.center, radius: shell_radius }
}

// A bump on the head is off center, which is what turns a tortoise in a crowd.
pub fn head_of(body: Body) -> Disc {
  claim identical(result.center, body.center + Vector { x: head_reach }.turned(body.facing()))
  claim result.radius == head_radius

  Disc { center: body.to_table(Vector { x: head_reach }), radius: head_radius }
}

pub fn push_from_obstacles(body: Body, obstacles: [Disc]) -> Shove {
  // Nothing pushes or attracts a tortoise from a distance.
  claim if not obstacles.any(it => shell_of(body).touches(it) or head_of(body).touches(it)) {
    result == Shove {}
  }

  claim identical(result, total_bump(body, obstacles))

  (shell, head) = (shell_of(body), head_of(body))
  var total = Shove {}
  for obstacle in obstacles {
    if shell.touches(obstacle) {
      total += body.shove_at(shell.center, repulsion(shell, obstacle))
    }

    if head.touches(obstacle) {
      total += body.shove_at(head.center, repulsion(head, obstacle))
    }
  }

  total
}

// Each obstacle pushes on the shell if it touches that, and on the head if it touches that.
pub spec fn total_bump(body: Body, obstacles: [Disc]) -> Shove {
  last = obstacles.last() else return Shove {}
  others = total_bump(body, obstacles[..obstacles.size - 1])
  with_bump(with_bump(others, body, shell_of(body), last), body, head_of(body), last)
}

// A bump is straight away from the obstacle, and in proportion to how far they overlap.
spec fn with_bump(total: Shove, body: Body, part: Disc, obstacle: Disc) -> Shove {
  if not part.touches(obstacle) { return total }
  away = part.center - obstacle.center
  overlap = part.radius + obstacle.radius - away.length()
  total + body.shove_at(part.center, away.with_length(firmness * overlap))
}

fn repulsion(disc: Disc, obstacle: Disc) -> Vector {
  apart = disc.center - obstacle.center
  apart.with_length((disc.radius + obstacle.radius - apart.length()) * firmness)
}

pub fn is_inside_fence(disc: Disc) -> Bool {
  claim result
    == (disc.radius <= disc.center.x <= table_width - disc.radius
      and disc.radius <= disc.center.y <= table_height - disc.radius)

  is_across = disc.radius <= disc.center.x <= table_width - disc.radius
  is_across and disc.radius <= disc.center.y <= table_height - disc.radius
}

// A Body keeps its own shell inside the fence, so this is only the push on its head.
pub fn push_from_fence(body: Body) -> Shove {
  claim if is_inside_fence(head_of(body)) { result == Shove {} }

  // Otherwise it pushes the head toward the nearest place that's inside.
  claim if not is_inside_fence(head_of(body)) {
    spot = head_of(body).center
    x = spot.x.clamp(head_radius, table_width - head_radius)
    y = spot.y.clamp(head_radius, table_height - head_radius)
    identical(result, body.shove_at(spot, (Vector { x, y } - spot) * firmness))
  }

  head = head_of(body)
  if is_inside_fence(head) { return Shove {} }
  allowed = Vector {
    x: head.center.x.clamp(head.radius, table_width - head.radius),
    y: head.center.y.clamp(head.radius, table_height - head.radius),
  }

  body.shove_at(head.center, (allowed - head.center) * firmness)
}

// A finger that's on the spot `grip` of one tortoise's shell, and is moving it toward `target`.
pub data Hand { tortoise: Int, grip: Vector, target: Vector }

pub fn push_from_hand(body: Body, hand: Hand) -> Shove {
  // It pulls the spot that it holds straight toward its target, with a strength that has a limit.
  spec held = body.to_table(hand.grip)
  spec pull = (hand.target - held) * hand_firmness
  spec force = if pull.length() > hand_strength { pull.with_length(hand_strength) } else { pull }
  claim identical(result, body.shove_at(held, force))

  spot = body.to_table(hand.grip)
  body.shove_at(spot, ((hand.target - spot) * hand_firmness).limited_to(hand_strength))
}
