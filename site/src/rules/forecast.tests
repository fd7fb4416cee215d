import ./styles { hairdo_of }

test "each ready-made gait is forecast as itself, at its own rhythm alone" {
  (gait, rhythm) = (each(Gait.all), each(Rhythm.all))
  gaits = Rhythm.all.map(other => if other == rhythm { gait } else { Gait.still })
  hairdo = hairdo_of(gaits[0], gaits[1], gaits[2])
  expect Rhythm.all.map(other => pace_of(hairdo, other).gait()) == gaits
}

test "the forecast path is the one that the tortoise takes" {
  hairdo = hairdo_of(:circle_left, :sidle_right, :circle_right)
  rhythm = each(Rhythm.all)
  var tortoise = Tortoise(Body(Vector { x: 480.0, y: 300.0 }, 1.0), hairdo)
  path = pace_of(hairdo, rhythm).path(tortoise.body, Vector {}, 50)

  var buzzer = Buzzer { is_on: true, notch: rhythm.notch }
  for _ in 0..4 * steps_per_second { tortoise.step(buzzer.step(), Shove {}) }
  expect (tortoise.body.center - path[0]).length() > 80.0
  expect path.any(spot => (spot - tortoise.body.center).length() < 12.0)
}
