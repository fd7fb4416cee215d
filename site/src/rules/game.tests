import ./cast { everyone }

fn buzzing_game() -> Game { Game { ..Game(:playpen), buzzer: Buzzer { is_on: true } } }

test "the tortoises take the same paths at any frame rate" {
  var smooth = buzzing_game(), jerky = buzzing_game()
  for _ in 0..288 { smooth.advance(1.0 / 144.0) }
  for _ in 0..20 { jerky.advance(0.1) }

  // Half a step more keeps rounding from deciding whether the last step is taken.
  smooth.advance(step_seconds / 2.0)
  jerky.advance(step_seconds / 2.0)
  expect smooth.top == jerky.top
  expect smooth.top != buzzing_game().top
}

test "the cast begins clear of each other, so nobody stirs until the table does" {
  var game = Game(:playpen)
  game.advance(2.0)
  expect game.top.tortoises.map(it => it.body) == everyone().map(it => it.body)
}

test "a flip starts a puzzle over and stops the buzzer, but leaves the playpen as it is" {
  stage = each(Stage.playpen, Stage.nap_time)
  var game = Game(stage)
  start = game.top.tortoises[0].body
  game.buzzer.press(:slow)
  game.advance(0.8)
  game.flip(0)
  expect game.top.tortoises[0].is_flipped and game.attempt.steps == 0
  expect (game.top.tortoises[0].body == start) == stage.is_puzzle()
  expect game.buzzer.is_on != stage.is_puzzle()
}

test "in a puzzle nobody can be pushed by hand, and a borrowed tortoise can't be flipped" {
  var game = Game(:remote_control)
  game.flip(0)
  expect not game.top.tortoises[0].is_flipped
  game.begin_drag(game.top.tortoises[0].body.center)
  expect game.touch is :scrubbing(_)
}
