import math { tau }
import ./cut { Length }
import ./flex { Flex, steps_per_second }

// Rubs for three seconds, with the pointer reported 60 times a second, as a browser would. Returns
// the lengths of tuft that end up well awake.
fn rub(edit scrub: Scrub, path: fn(F64) -> Vector) -> List<Length> {
  var flexes = [Flex {}; 3]
  for step in 0..3 * steps_per_second {
    if step % (steps_per_second / 60) == 0 { scrub.pointer = path(F64(step) * step_seconds) }
    shake = scrub.step()
    for i, length in Length.all { flexes[i] = flexes[i].shaken(shake, length) }
  }

  Length.all.filter(length => flexes[Int(length)].wakefulness() > 0.4)
}

test "rubbing in any direction wakes the tufts whose rhythm it has" {
  (length, degrees) = (each(Length.all), each(0.0, 45.0, 90.0, 135.0))
  stroke = Vector.toward(degrees.to_radians()) * 30.0
  var scrub = Scrub(Vector {})
  expect rub(edit scrub, time => stroke * (tau * length.hertz * time).sin()) == [length]
  expect (scrub.quick_hertz() else 0.0).is_near(length.hertz, length.hertz * 0.1)
}

test "rubbing in circles works too" {
  var scrub = Scrub(Vector { x: 30.0 })
  expect rub(edit scrub, time => Vector.toward(tau * 4.0 * time) * 30.0) == [Length.medium]
}

test "a pointer that's held still or dragged one way has no rhythm, and wakes nothing" {
  speed = each(0.0, 300.0, -300.0)
  var scrub = Scrub(Vector {})
  expect rub(edit scrub, time => Vector { x: speed * time }).is_empty()
  expect scrub.quick_hertz() is none
}

test "the rhythm is forgotten when the rubbing stops" {
  var scrub = Scrub(Vector {})
  _ = rub(edit scrub, time => Vector { x: 30.0 * (tau * 4.0 * min(time, 2.0)).sin() })
  expect scrub.quick_hertz() is none
}

test "a scrub shakes the table alike wherever it is, and never harder than the buzzer" (
  start: (i16, i16),
  jumps: [(i8, i8); 30],
) {
  offset = Vector { x: F64(start.0), y: F64(start.1) }
  var scrub = Scrub(Vector {}), elsewhere = Scrub(offset)
  expect elsewhere.step() == 0.0 and scrub.step() == 0.0
  for (x, y) in jumps {
    scrub.pointer += Vector { x: F64(x), y: F64(y) }
    elsewhere.pointer = scrub.pointer + offset
    for _ in 0..steps_per_second / 60 {
      shake = scrub.step()
      expect shake.abs() <= 1.0 and elsewhere.step().is_near(shake, 1e-6)
    }
  }
}
