import ./piece { lettuce_at, pot_at, tortoise_at }
import ./styles { uncombed }

fn mabel(x: Int, y: Int, facing: Int = 0) -> Piece { tortoise_at(:mabel, x, y, facing: facing) }

const lettuce = lettuce_at(680, 300)

test "a lettuce may just meet a head, and come no closer" {
  expect fault_in([mabel(260, 300), lettuce_at(344, 300)]) is none
  expect fault_in([mabel(260, 300), lettuce_at(343, 300)]) is some(:overlap(_, _))
}

test "a pot, a lettuce or a shell may just meet the fence, on every side" {
  (piece, radius) = each((pot_at(0, 0, 80), 80), (lettuce_at(0, 0), 22), (mabel(0, 0), 46))
  (x, y, out_x, out_y, inward) = each(
    (radius, radius, -1, 0, 0),
    (radius, radius, 0, -1, 0),
    (960 - radius, 600 - radius, 1, 0, 180),
    (960 - radius, 600 - radius, 0, 1, 180),
  )

  at_edge = if piece.kind is :tortoise(_) {
    mabel(x, y, facing: inward)
  } else {
    Piece { ..piece, x, y }
  }

  beyond = Piece { ..at_edge, x: x + out_x, y: y + out_y }
  expect fault_in([tortoise_at(:otto, 480, 300), lettuce, at_edge]) is none
  expect fault_in([tortoise_at(:otto, 480, 300), lettuce, beyond]) == :over_fence(beyond)
}

test "at the fence, Mabel may be turned 120° either way but not 135°" {
  for facing in [120, 240] {
    expect fault_in([mabel(46, 300, facing: facing), lettuce]) is none
  }

  for facing in [135, 225] {
    expect fault_in([mabel(46, 300, facing: facing), lettuce]) is some(:over_fence(_))
  }
}

// The tortoises face right, away from each other's sides.
test "any two pieces may just meet side by side, and come no closer" {
  (one, own) = each((mabel(300, 200), 46), (pot_at(300, 200, 55), 55), (lettuce_at(300, 200), 22))
  (other, radius) =
    each((tortoise_at(:pip, 0, 0), 46), (pot_at(0, 0, 30), 30), (lettuce_at(0, 0), 22))
  (gap, is_clear) = each((0, true), (-1, false))
  beside = Piece { ..other, x: 300, y: 200 + own + radius + gap }
  expect (fault_in([tortoise_at(:otto, 800, 500), lettuce, one, beside]) is none) == is_clear
}

test "two heads may just meet" {
  (x, is_clear) = each((384, true), (383, false))
  otto = tortoise_at(:otto, x, 300, facing: 180)
  expect (fault_in([mabel(260, 300), otto, lettuce]) is none) == is_clear
}

// A head's place is rounded most near the top left, where the numbers are smallest. This compares
// every pot that just meets one, or is a unit too large, with a sum in whole numbers.
test "rounding never refuses a pot that just meets a head" {
  (facing, ahead_x, ahead_y) = each((0, 51, 0), (90, 0, 51), (180, -51, 0), (270, 0, -51))
  for radius in smallest_pot..largest_pot {
    reach = radius + 11
    for dx in -reach..=reach {
      for dy in -reach..=reach {
        if dx * dx + dy * dy != reach * reach { continue }
        (across, down) = (ahead_x + dx, ahead_y + dy)
        is_on_shell = across * across + down * down < (radius + 46) * (radius + 46)
        for edge in 46..140 {
          one = if ahead_x == 0 {
            mabel(edge, 300, facing: facing)
          } else {
            mabel(480, edge, facing: facing)
          }

          expect one.overlaps(pot_at(one.x + across, one.y + down, radius)) == is_on_shell
          expect one.overlaps(pot_at(one.x + across, one.y + down, radius + 1))
        }
      }
    }
  }
}

test "each rule is refused for its own reason" {
  sleeper = tortoise_at(:grandpa, 480, 150, part: :asleep(uncombed()))
  expect fault_in([sleeper, mabel(260, 300), lettuce]) is none
  expect fault_in([]) == :nobody_awake and fault_in([sleeper, lettuce]) == :nobody_awake
  expect fault_in([mabel(260, 300)]) == :no_lettuce
  expect fault_in([mabel(260, 300), mabel(260, 100), lettuce]) == :twice(:mabel)
  dozing = tortoise_at(:pip, 480, 150, part: :asleep(uncombed()))
  expect fault_in([dozing, mabel(260, 300), lettuce]) == :wrong_sleeper
  for facing in [-15, 10, 360] {
    expect fault_in([mabel(260, 300, facing: facing), lettuce]) == :odd_facing
  }

  for radius in [29, 81] {
    expect fault_in([mabel(260, 300), lettuce, pot_at(480, 300, radius)]) == :odd_pot
  }
}

test "any pieces at all are either refused or kept" (pieces: List<Piece>) {
  all = pieces + [mabel(260, 300), lettuce]
  plan = Plan.of(all) catch _ { return }
  expect plan.pieces.size == all.size
}

test "the order of placing is no part of a layout" {
  pieces = [
    lettuce,
    pot_at(480, 100, 30),
    tortoise_at(:fig, 100, 100),
    lettuce_at(800, 300),
    mabel(260, 300),
    pot_at(400, 100, 40),
  ]

  expect Plan.of(pieces) == Plan.of(pieces.reversed())
}
