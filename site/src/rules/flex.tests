// The hardest that a tuft swings in the last two seconds of six.
fn settled_swing(length: Length, hertz: F64) -> F64 {
  var flex = Flex {}, hardest = 0.0
  for step in 0..6 * steps_per_second {
    flex = flex.shaken((tau * hertz * F64(step) * step_seconds).sin(), length)
    if step >= 4 * steps_per_second { hardest = max(hardest, flex.stroke().press.abs()) }
  }

  hardest
}

test "a tuft wakes to its own rhythm, and dozes through the others" {
  (length, played) = (each(Length.all), each(Length.all))
  swing = settled_swing(length, played.hertz)
  if played == length { expect swing > 0.95 } else { expect swing < 0.02 }
}

test "the response curve agrees with what a tuft really does" {
  (length, hertz) = (each(Length.all), each(1.5, 2.5, 3.0, 4.5, 6.0, 7.0, 10.0))
  expect settled_swing(length, hertz).is_near(response(length, hertz), 0.04)
}

test "a tuft falls asleep on a still table" {
  length = each(Length.all)
  var flex = Flex { splay: 1.0 }
  for _ in 0..3 * steps_per_second { flex = flex.shaken(0.0, length) }
  expect flex.wakefulness() == 0.0
}
