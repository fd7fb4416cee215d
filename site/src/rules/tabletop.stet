// The table and all that stands on it.
import ./body { Body, Shove }
import ./pushes { Disc, Hand, head_of, is_inside_fence, shell_of }
import ./tortoise { Tortoise, traction }
import ./vector { Vector }

pub data Tabletop { tortoises: List<Tortoise>, pots: List<Disc> = [] }

pub fn Tabletop.bodies(self) -> List<Body> {
  claim result.size == @tortoises.size
  claim every i, tortoise in @tortoises { identical(result[i], tortoise.body) }

  @tortoises.map(it => it.body)
}

// The tortoise whose shell or head is at a spot.
pub fn Tabletop.tortoise_at(self, spot: Vector) -> Int? {
  spec fingertip = Disc { center: spot, radius: 2.0 }
  claim if result is some(index) {
    0 <= index < @tortoises.size and is_under(fingertip, @tortoises[index].body)
  } else {
    every tortoise in @tortoises { not is_under(fingertip, tortoise.body) }
  }

  finger = Disc { center: spot, radius: 2.0 }
  @tortoises.find_where(it => finger.touches(shell_of(it.body)) or finger.touches(head_of(it.body)))
}

spec fn is_under(finger: Disc, body: Body) -> Bool {
  finger.touches(shell_of(body)) or finger.touches(head_of(body))
}

// All that the tortoise at `index` could bump into, apart from the fence.
fn Tabletop.obstacles_for(self, index: Int) -> List<Disc> {
  require 0 <= index < @tortoises.size
  spec body = @tortoises[index].body
  claim if @is_clear_of_all(index) {
    every disc in result { is_clear(body, disc) }
  }

  claim identical(result, @pots + @discs_of_others(index, @tortoises.size))

  var obstacles = @pots
  for other, tortoise in @tortoises {
    if other == index { continue }
    obstacles.push(shell_of(tortoise.body))
    obstacles.push(head_of(tortoise.body))
  }

  obstacles
}

// The shells and heads of the first `count` tortoises, but for the one at `index`.
spec fn Tabletop.discs_of_others(self, index: Int, count: Int) -> [Disc] {
  require 0 <= count <= @tortoises.size

  if count == 0 { return [] }
  body = @tortoises[count - 1].body
  earlier = @discs_of_others(index, count - 1)
  if count - 1 == index { earlier } else { earlier + [shell_of(body), head_of(body)] }
}

fn Tabletop.push_on(self, index: Int, hand: Hand?) -> Shove {
  require 0 <= index < @tortoises.size

  // A tortoise that nothing touches gets no push.
  claim if @is_left_alone(index, hand) { result == Shove {} }

  // Any other gets the bumps of the pots, the other tortoises and the fence, and the pull of a hand
  // that's on it, and nothing else.
  spec own = @tortoises[index].body
  spec around = @pots + @discs_of_others(index, @tortoises.size)
  spec bumped = pushes.total_bump(own, around) + pushes.push_from_fence(own)
  claim if hand is some(held) and held.tortoise == index {
    identical(result, bumped + pushes.push_from_hand(own, held))
  } else {
    identical(result, bumped)
  }

  body = @tortoises[index].body
  bumps = pushes.push_from_obstacles(body, @obstacles_for(index)) + pushes.push_from_fence(body)
  if hand is some(held) and held.tortoise == index {
    bumps + pushes.push_from_hand(body, held)
  } else {
    bumps
  }
}

// Whether nothing is touching the tortoise at `index`: no pot, tortoise, fence or hand.
pub spec fn Tabletop.is_left_alone(self, index: Int, hand: Hand?) -> Bool {
  require 0 <= index < @tortoises.size

  is_off_fence = is_inside_fence(head_of(@tortoises[index].body))
  @is_clear_of_all(index) and is_off_fence and hand?.tortoise != index
}

spec fn Tabletop.is_clear_of_all(self, index: Int) -> Bool {
  require 0 <= index < @tortoises.size

  body = @tortoises[index].body
  is_clear_of_pots = every pot in @pots { is_clear(body, pot) }
  is_clear_of_pots and every i, other in @tortoises {
    i == index or (is_clear(body, shell_of(other.body)) and is_clear(body, head_of(other.body)))
  }
}

spec fn is_clear(body: Body, disc: Disc) -> Bool {
  not shell_of(body).touches(disc) and not head_of(body).touches(disc)
}

pub fn Tabletop.step(edit self, shake: F64, hand: Hand?) {
  claim @tortoises.size == old @tortoises.size and identical(@pots, old @pots)

  // Each tortoise moves by its tufts' contact and the pushes on it, and by nothing else.
  claim every i, tortoise in @tortoises {
    shove = traction(tortoise.tufts) + (old self).push_on(i, hand)
    identical(tortoise.body, (old @tortoises)[i].body.shoved(shove))
  }

  // Every one of them feels the same shake.
  claim every i, tortoise in old @tortoises {
    identical(@tortoises[i], tortoise.stepped(shake, (old self).push_on(i, hand)))
  }

  // One that nothing touches, and that has no tuft on the table, stays just where it was.
  claim every i, tortoise in @tortoises {
    if (old self).is_left_alone(i, hand) and tortoise.tufts.all(it => it.contact == :lifted) {
      identical(tortoise.body, (old @tortoises)[i].body)
    }
  }

  // Every push is worked out before anything moves, so no tortoise gains by its place in the list.
  felt = List.filled_by(@tortoises.size, i => @push_on(i, hand))
  for i in 0..@tortoises.size { @tortoises[i].step(shake, felt[i]) }
}
