import math { pi, tau }
import random
import ./body { shell_radius, table_width }
import ./cut { Cut, Length }
import ./flex { step_seconds, steps_per_second }
import ./styles { uncombed }
import ./tortoise { Hairdo, tuft_count }

fn standing(x: F64, y: F64, heading: F64, hairdo: Hairdo) -> Tortoise {
  Tortoise(Body(Vector { x, y }, heading), hairdo)
}

fn strongest_walker() -> Hairdo { List.filled(tuft_count, Cut { slant: 45 }) }

fn run(edit top: Tabletop, seconds: Int, hertz: F64, hand: Hand? = none) {
  for step in 0..seconds * steps_per_second {
    top.step((tau * hertz * F64(step) * step_seconds).sin(), hand)
  }
}

fn narrowest_gap(top: Tabletop) -> F64 {
  var gap = F64.infinity()
  for i, one in top.tortoises {
    for other in top.tortoises[..i] {
      gap = min(gap, (one.body.center - other.body.center).length() - 2.0 * shell_radius)
    }
  }

  gap
}

test "a walker stops with its nose at the fence" {
  var top = Tabletop { tortoises: [standing(800.0, 300.0, 0.0, strongest_walker())] }
  run(edit top, 4, 2.0)
  head = head_of(top.tortoises[0].body)
  expect (head.center.x + head.radius).is_near(table_width, 5.0)
}

test "a walker shoves a flipped tortoise along ahead of it" {
  var top = Tabletop {
    tortoises: [
      standing(200.0, 300.0, 0.0, strongest_walker()),
      standing(320.0, 300.0, 0.0, uncombed()),
    ],
  }

  top.tortoises[1].flip()
  run(edit top, 4, 2.0)
  expect top.tortoises[1].body.center.x > 420.0
  expect narrowest_gap(top) > 0.0
}

test "a pot stops a walker, and turns one that meets it off center" {
  pot = Disc { center: Vector { x: 400.0, y: 300.0 }, radius: 40.0 }
  var top = Tabletop { tortoises: [standing(250.0, 280.0, 0.0, strongest_walker())], pots: [pot] }
  run(edit top, 4, 2.0)
  body = top.tortoises[0].body
  expect body.heading < -0.3
  expect (body.center - pot.center).length() > shell_radius + pot.radius - 5.0
}

test "six walkers pile up in a corner without passing through each other" {
  var top = Tabletop {
    tortoises: List.filled_by(6, i => {
      standing(560.0 + F64(i % 3) * 130.0, 340.0 + F64(i / 3) * 130.0, pi / 5.0, strongest_walker())
    }),
  }

  for _ in 0..10 {
    run(edit top, 1, 2.0)
    expect narrowest_gap(top) > -10.0
  }

  expect narrowest_gap(top) < 5.0
}

// Up to four tortoises, who are about to meet head first in the open, at the fence or in a corner.
fn huddle(edit chance: random.Rng) -> Tabletop {
  place = chance.below(3)
  meeting = Vector {
    x: if place == 2 { 15.0 } else { 480.0 },
    y: if place == 0 { 300.0 } else { 15.0 },
  }

  (count, arc) = [(4, tau), (3, pi), (2, pi / 2.0)][place]
  var top = Tabletop { tortoises: [] }
  for i in 0..count {
    side = arc * (F64(i) + 0.3 + 0.4 * chance.float()) / F64(count)
    start = meeting + Vector.toward(side) * (170.0 + 30.0 * chance.float())
    heading = side + pi + 0.2 * (chance.float() - 0.5)
    hairdo = List.filled(tuft_count, Cut { length: :short, slant: 45 })
    top.tortoises.push(standing(start.x, start.y, heading, hairdo))
  }

  top
}

test "however tortoises have run into each other, they come to rest on a still table" (seed: u64) {
  var chance = random.new(seed)
  var top = huddle(edit chance)
  run(edit top, 2 + chance.below(2), 8.0)
  run(edit top, 2, 0.0)
  before = top.bodies()
  top.step(0.0, none)
  for i, body in top.bodies() {
    expect (head_of(body).center - head_of(before[i]).center).length() < 1e-3
    expect (body.center - before[i].center).length() < 1e-3
  }
}

test "a hand moves only the tortoise that it holds, and can't drag it over the fence" {
  var top = Tabletop {
    tortoises: [standing(200.0, 100.0, 0.0, uncombed()), standing(200.0, 400.0, 0.0, uncombed())],
  }

  run(edit top, 3, 0.0, hand: Hand {
    tortoise: 1,
    grip: Vector {},
    target: Vector { x: -900.0, y: 400.0 },
  })

  expect top.tortoises[0].body.center == Vector { x: 200.0, y: 100.0 }
  expect top.tortoises[1].body.center.x == shell_radius
}

// A hand pulls with 20 at most, and shells push back with 3 for each unit that they overlap.
test "a hand that drags one tortoise at another, against the fence, can't force it through" {
  var top = Tabletop {
    tortoises: [
      standing(200.0, 300.0, 0.0, uncombed()),
      standing(46.0, 300.0, pi / 2.0, uncombed()),
    ],
  }

  hand = Hand { tortoise: 0, grip: Vector {}, target: Vector { x: -5000.0, y: 300.0 } }
  top.tortoises[0].flip()
  var deepest = 0.0
  for _ in 0..2 * steps_per_second {
    top.step(0.0, hand)
    deepest = max(deepest, -narrowest_gap(top))
  }

  expect deepest.is_near(20.0 / 3.0, 0.1)
}

test "two tortoises push each other equally, whichever is first in the list" (
  cuts: [Cut; 2],
  length: Length,
) {
  left = standing(400.0, 300.0, 0.0, List.filled(tuft_count, cuts[0]))
  right = standing(500.0, 320.0, pi, List.filled(tuft_count, cuts[1]))
  var top = Tabletop { tortoises: [left, right] }, swapped = Tabletop { tortoises: [right, left] }
  expect (top.push_on(0, none).force + top.push_on(1, none).force).length() < 1e-9
  run(edit top, 1, length.hertz)
  run(edit swapped, 1, length.hertz)
  expect top.tortoises == swapped.tortoises.reversed()
}
