import math { pi, tau }
import ./contact { Contact }
import ./cut { Bearing, Length }
import ./flex { step_seconds, steps_per_second }
import ./styles { hairdo_of, uncombed }

const middle = Vector { x: 480.0, y: 300.0 }

fn shake_for(edit tortoise: Tortoise, seconds: Int, hertz: F64) {
  for step in 0..seconds * steps_per_second {
    tortoise.step((tau * hertz * F64(step) * step_seconds).sin(), Shove {})
  }
}

// How far it has gone and turned after three seconds, from the middle of the table.
fn walk(hairdo: Hairdo, hertz: F64, heading: F64 = 0.0) -> (Vector, F64) {
  var tortoise = Tortoise(Body(middle, heading), hairdo)
  shake_for(edit tortoise, 3, hertz)
  (tortoise.body.center - middle, tortoise.body.heading - heading)
}

// Four cuts are enough to mix every length, and they're dealt round the belly.
fn dealt(cuts: [Cut; 4]) -> Hairdo { List.filled_by(tuft_count, i => cuts[(i + i / 4) % 4]) }

test "one tortoise plods forward, spins or backs away, by the rhythm" {
  hairdo = hairdo_of(:forward, :spin_right, :backward)
  (plod, plod_turn) = walk(hairdo, 2.0)
  expect plod.x > 100.0 and plod.y.abs() < 10.0 and plod_turn.abs() < 0.1
  (spin, spin_turn) = walk(hairdo, 4.0)
  expect spin.length() < 10.0 and spin_turn > pi

  (back, _) = walk(hairdo, 8.0)
  expect back.x < -100.0 and back.y.abs() < 0.1 * -back.x
}

// A slanted tuft slides more easily one way, even in its sleep, so a swirl of them acts as a
// rudder.
test "it backs dead straight, unless the sleeping tufts that it drags are swirled" {
  (_, plain_turn) = walk(hairdo_of(:forward, :still, :backward), 8.0)
  (_, swirled_turn) = walk(hairdo_of(:forward, :spin_right, :backward), 8.0)
  expect plain_turn.abs() < 1e-9 and 0.0 < swirled_turn < 0.2
}

test "a steeper slant makes a longer stride" {
  (gentle, _) = walk(List.filled(tuft_count, Cut { slant: 15 }), 2.0)
  (steep, _) = walk(List.filled(tuft_count, Cut { slant: 45 }), 2.0)
  expect 0.0 < gentle.x * 2.0 < steep.x
}

test "upright tufts go nowhere, however the table shakes" {
  expect walk(uncombed(), each(2.0, 4.0, 8.0)) == (Vector {}, 0.0)
}

test "nothing moves on a still table, however it's combed" (cuts: [Cut; 4]) {
  expect walk(dealt(cuts), 0.0, heading: 1.0) == (Vector {}, 0.0)
}

test "a tortoise has no compass, so it walks the same path whichever way it's set down" (
  cuts: [Cut; 4],
  length: Length,
  bearing: Bearing,
) {
  heading = F64(bearing).to_radians()
  (path, turn) = walk(dealt(cuts), length.hertz)
  (other_path, other_turn) = walk(dealt(cuts), length.hertz, heading: heading)
  expect (other_path.turned_back(Vector.toward(heading)) - path).length() < 0.01
  expect other_turn.is_near(turn, 0.001)
}

type Offset = Int where -200 <= it <= 200

test "a tortoise has no map, so it walks the same path wherever it's set down" (
  cuts: [Cut; 4],
  length: Length,
  across: Offset,
  down: Offset,
) {
  start = middle + Vector { x: F64(across), y: F64(down) / 2.0 }
  var tortoise = Tortoise(Body(start, 0.0), dealt(cuts))
  var twin = Tortoise(Body(middle, 0.0), dealt(cuts))
  shake_for(edit tortoise, 1, length.hertz)
  shake_for(edit twin, 1, length.hertz)
  expect ((tortoise.body.center - start) - (twin.body.center - middle)).length() < 0.01
  expect tortoise.body.heading.is_near(twin.body.heading, 0.001)
}

test "a tortoise favors neither side, so a mirrored hairdo walks a mirrored path" (
  cuts: [Cut; 4],
  length: Length,
) {
  hairdo = dealt(cuts)
  mirrored = List.filled_by(tuft_count, i => {
    twin = hairdo[i ^ 1]
    Cut { ..twin, bearing: (360 - twin.bearing) % 360 }
  })

  (path, turn) = walk(hairdo, length.hertz)
  (other_path, other_turn) = walk(mirrored, length.hertz)
  expect (Vector { x: other_path.x, y: -other_path.y } - path).length() < 0.01
  expect other_turn.is_near(-turn, 0.001)
}

test "a walk has all three contacts in it" {
  var tortoise = Tortoise(Body(middle, 0.0), hairdo_of(:forward, :still, :still))
  var seen = Set<Contact>()
  for step in 0..steps_per_second {
    tortoise.step((tau * 2.0 * F64(step) * step_seconds).sin(), Shove {})
    for tuft in tortoise.tufts { seen.add(tuft.contact) }
  }

  expect seen.size == 3
}

test "a tortoise on its back goes nowhere, and walks again once it's set down" {
  var tortoise = Tortoise(Body(middle, 0.0), hairdo_of(:forward, :forward, :forward))
  tortoise.flip()
  shake_for(edit tortoise, 2, 2.0)
  expect tortoise.body.center == middle
  tortoise.flip()
  shake_for(edit tortoise, 2, 2.0)
  expect tortoise.body.center.x > middle.x + 50.0
}

test "gripping tufts hold against a nudge, and slip under a shove" {
  var nudged = Tortoise(Body(middle, 0.0), uncombed()), shoved = copy nudged
  for _ in 0..steps_per_second {
    nudged.step(0.0, Shove { force: Vector { x: 7.0 } })
    shoved.step(0.0, Shove { force: Vector { x: 9.0 } })
  }

  expect nudged.body.center.x < middle.x + 1.0
  expect nudged.tufts.all(tuft => tuft.contact == :gripping)
  expect shoved.body.center.x > middle.x + 40.0
  expect shoved.tufts.all(tuft => tuft.contact == :slipping)
}

// The proof of this has to suppose that a direction has a length of 1, and this test doesn't.
test "at every slant, a tuft that's dragged as it walks never pulls harder than friction allows" {
  slant = each(0..=45)
  hairdo =
    List.filled_by(tuft_count, i => Cut { length: Length.all[i % 3], bearing: 30 * i, slant })
  var tortoise = Tortoise(Body(middle, 1.0), hairdo), slips = 0
  for step in 0..steps_per_second {
    tortoise.step((tau * 4.0 * F64(step) * step_seconds).sin(), Shove { force: Vector { x: 11.0 } })
    for tuft in tortoise.tufts {
      expect tuft.shove.force.length() <= (0.6 + F64(slant) / 200.0) * tuft.load.down + 1e-9
      if tuft.contact == :slipping { slips += 1 }
    }
  }

  expect slips > 1000
}
