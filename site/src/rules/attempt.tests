fn body_at(x: F64, y: F64 = 300.0) -> Body { Body(Vector { x, y }, 0.0) }

const leaf = Vector { x: 400.0, y: 300.0 }

fn is_eaten_by(body: Body) -> Bool {
  var attempt = Attempt([leaf], none)
  attempt.step([body_at(800.0), body], true)
  attempt.eaten_count() == 1
}

// A leaf has a radius of 22 and a shell of 46, and a nose is 62 ahead of the middle of its shell.
test "a lettuce is eaten at the touch of a nose or a shell, and not a hair sooner" {
  expect is_eaten_by(body_at(316.1)) and not is_eaten_by(body_at(315.9))
  expect is_eaten_by(body_at(467.9)) and not is_eaten_by(body_at(468.1))
  expect is_eaten_by(body_at(400.0, y: 367.9)) and not is_eaten_by(body_at(400.0, y: 368.1))
}

test "a sleeper wakes 24 from his spot, and that beats the last lettuce in the same step" {
  moved = each(23.9, 24.1)
  var attempt = Attempt([leaf], Cushion { sleeper: 1, center: Vector { x: 700.0, y: 300.0 } })
  attempt.step([body_at(400.0), body_at(700.0 + moved)], true)
  expect attempt.outcome == if moved < 24.0 { Outcome.solved } else { :woke_sleeper }
}

test "with no lettuce there's no clock, and nothing to win" {
  var attempt = Attempt([], none)
  attempt.step([body_at(400.0)], true)
  expect attempt.steps == 0 and attempt.outcome == :undecided
}
