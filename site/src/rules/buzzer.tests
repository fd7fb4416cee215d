import ./flex { steps_per_second }

test "each marked rhythm is the one that its tufts wake to" {
  rhythm = each(Rhythm.all)
  expect Buzzer { notch: rhythm.notch }.hertz() == rhythm.wakes.hertz
  expect place_of(rhythm.wakes.hertz) == F64(rhythm.notch)
}

test "a brisk buzzer shakes the table four times a second" {
  var buzzer = Buzzer { is_on: true, notch: 15 }, shakes = 0, before = 0.0
  for _ in 0..3 * steps_per_second {
    shake = buzzer.step()
    if before < 0.5 <= shake { shakes += 1 }
    before = shake
  }

  expect shakes == 12
}

test "at every notch, the buzzer's shake is a plain wave at the rate on the dial" {
  notch = each(0..=last_notch)
  hertz = 2.0.sqrt() * 2.0.pow(F64(notch) / 10.0)
  var buzzer = Buzzer { is_on: true, notch }
  for step in 1..=2 * steps_per_second {
    expect buzzer.step().is_near((tau * hertz * F64(step) / 960.0).sin(), 1e-9)
  }
}

test "pressing a rhythm starts it, another takes over, and the same one again stops it" {
  var buzzer = Buzzer {}
  buzzer.press(:slow)
  expect buzzer.is_playing(:slow)
  buzzer.press(:frantic)
  expect buzzer.is_playing(:frantic) and not buzzer.is_playing(:slow)
  buzzer.press(:frantic)
  expect not buzzer.is_on
}

test "a pause or a change of rhythm carries the wave on" {
  var buzzer = Buzzer {}
  for rhythm in [Rhythm.slow, :slow, :slow, :brisk] {
    buzzer.press(rhythm)
    for _ in 0..30 { _ = buzzer.step() }
  }

  // That's a sixteenth of a shake, a pause, another sixteenth and then an eighth.
  expect buzzer.phase.is_near(tau / 4.0, 1e-9)
}
