// The claims on a step call these helpers just as its code does, so they can't see a slip in one.
// Here each is checked against numbers that are worked out apart, for every cut that matters to it.
import math { pi }
import ./contact { steepest_slant }
import ./cut { Length, bearing_of }

const owner = Body(Vector { x: 100.0, y: 200.0 }, pi / 2.0)

fn tuft_with(cut: Cut, flex: Flex) -> Tuft { Tuft { ..Tuft(Vector { x: 10.0 }, cut, owner), flex } }

test "a tuft that's awake presses and swings by the sine of its slant" {
  (slant, length) = (each(0..=steepest_slant), each(Length.all))
  sine = (F64(slant) * pi / 180.0).sin()
  tuft = tuft_with(Cut { length, slant }, Flex { splay: 0.6, press: 0.8, size: 1.0 })
  expect tuft.pressure().is_near(1.0 + 16.0 * sine, 1e-9)
  expect tuft.swing().is_near(0.6 * [22.0, 13.0, 8.5][Int(length)] * sine, 1e-9)

  drawn_back = tuft_with(tuft.cut, Flex { press: -1.0, size: 1.0 })
  expect drawn_back.pressure().is_near(max(0.0, 1.0 - 20.0 * sine), 1e-9)
}

test "a tuft that only shivers just stands there" {
  cut = Cut { length: each(Length.all), slant: each(0..=steepest_slant) }
  tuft = tuft_with(cut, Flex { splay: 0.12, press: 0.16, size: 0.2 })
  expect tuft.pressure() == 1.0 and tuft.swing() == 0.0
}

// Its owner faces down the table, so a bearing of 0 points at +y, and one of 90 at -x.
test "at every bearing, a tuft that digs in shoves away from the way that it's combed" {
  bearing = each(0..360)
  var tuft = tuft_with(Cut { bearing, slant: 30 }, Flex { splay: 0.1, size: 1.0 })
  tuft.step(owner, 2.0, 0.0)
  angle = F64(bearing) * pi / 180.0
  expect tuft.contact == :gripping and bearing_of(tuft.cut.direction()) == bearing
  expect (tuft.load.sideways - Vector { x: 1.1 }).length() < 1e-9
  expect (tuft.shove.force - Vector { x: angle.sin(), y: -angle.cos() } * 1.1).length() < 1e-9
  expect tuft.shove.torque.is_near(-11.0 * angle.sin(), 1e-9)
}
