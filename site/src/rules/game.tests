import ./cast { everyone }

fn buzzing_game() -> Game { Game { ..Game(everyone()), buzzer: Buzzer { is_on: true } } }

test "the tortoises take the same paths at any frame rate" {
  var smooth = buzzing_game(), jerky = buzzing_game()
  for _ in 0..288 { smooth.advance(1.0 / 144.0) }
  for _ in 0..20 { jerky.advance(0.1) }

  // Half a step more keeps rounding from deciding whether the last step is taken.
  smooth.advance(step_seconds / 2.0)
  jerky.advance(step_seconds / 2.0)
  expect smooth.top == jerky.top
  expect smooth.top != buzzing_game().top
}

test "the cast begins clear of each other, so nobody stirs until the table does" {
  var game = Game(everyone())
  game.advance(2.0)
  expect game.top.tortoises.map(it => it.body) == everyone().map(it => it.body)
}
