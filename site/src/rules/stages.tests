// Every puzzle is played here, to show that it can be won, and that its hint is needed.
import ./attempt { Outcome }
import ./buzzer { Rhythm }
import ./cut { Cut }
import ./game { Game }
import ./notebook { Notebook }
import ./tortoise { Hairdo, tuft_count }

fn game_with(stage: Stage, hairdos: [Hairdo]) -> Game {
  var game = Game(stage)
  for i, hairdo in hairdos {
    game.flip(i)
    game.restyle(i, hairdo)
    game.flip(i)
  }

  game
}

fn buzz(edit game: Game, rhythm: Rhythm, seconds: Int) -> ignorable Outcome {
  game.buzzer.press(rhythm)
  game.advance(F64(seconds))
  game.buzzer.is_on = false
  game.attempt.outcome
}

fn combed(bearing: Int) -> Hairdo { List.filled(tuft_count, Cut { bearing, slant: 40 }) }

fn lopsided() -> Hairdo {
  List.filled_by(tuft_count, i => Cut { slant: if i % 2 == 0 { 25 } else { 40 } })
}

test "no puzzle solves itself at any one rhythm, and nothing begins in a collision" {
  var game = Game(each(built_in))
  game.advance(1.0)
  expect game.top.tortoises.map(it => it.body) == game.stage.layout().entrants.map(it => it.body)
  expect game.attempt.eaten_count() == 0 and game.attempt.steps == 0
  expect buzz(edit game, each(Rhythm.all), 20) != :solved
}

test "going on from the playpen leads through every puzzle in turn" {
  var visited: List<Stage> = [:playpen]
  while visited[visited.size - 1].next() is some(stage) { visited.push(stage) }
  expect visited == built_in
}

test "First steps is won by combing toward the tail" {
  var game = game_with(:first_steps, [combed(180)])
  expect buzz(edit game, :slow, 12) == :solved
}

test "Remote control is won by a player who changes rhythm five times a second at most" {
  var game = Game(:remote_control)
  for _ in 0..300 {
    leaf = game.attempt.leaves.first_where(it => not it.is_eaten) else break
    off_course = game.top.tortoises[0].body.from_table(leaf.center).angle()
    rhythm: Rhythm = if off_course < -0.4 {
      :brisk
    } else if off_course > 0.4 {
      :frantic
    } else {
      :slow
    }

    if not game.buzzer.is_playing(rhythm) { game.buzzer.press(rhythm) }
    game.advance(0.2)
  }

  expect game.attempt.outcome == :solved
}

test "There and back is won with two lengths of tuft" {
  var game = game_with(:there_and_back, [hairdo_of(:forward, :backward, :still)])
  expect buzz(edit game, :slow, 7) == :undecided and game.attempt.eaten_count() == 1
  expect buzz(edit game, :brisk, 14) == :solved
}

test "Roundabout is won by combing one side less steeply" {
  var game = game_with(:roundabout, [lopsided()])
  expect buzz(edit game, :slow, 30) == :solved and game.attempt.ticks() == 8435
}

test "Nap time is lost at the two slower rhythms, and won with short tufts" {
  var hasty = Game(:nap_time)
  expect hasty.is_asleep(1) and not hasty.is_asleep(0)
  expect buzz(edit hasty, each(Rhythm.slow, Rhythm.brisk), 15) == :woke_sleeper
  expect not hasty.is_asleep(1)
  var careful = game_with(:nap_time, [hairdo_of(:still, :still, :forward)])
  expect buzz(edit careful, :frantic, 15) == :solved
}

test "Dinner for three is won by combing each one away from its own leaf" {
  var game = game_with(:dinner_for_three, [combed(0), combed(90), combed(225)])
  expect buzz(edit game, :slow, 15) == :solved and game.attempt.eaten_count() == 3
}

test "the clock runs on through a pause, and the buzzer stops at the win" {
  var game = game_with(:first_steps, [combed(180)])
  buzz(edit game, :slow, 1)
  game.advance(2.0)
  expect (game.attempt.steps - 3 * 960).abs() <= 1
  game.buzzer.press(:slow)
  game.advance(12.0)
  expect game.attempt.outcome == :solved and not game.buzzer.is_on
}

test "a walker goes on while her tufts ring down, and then stays put" {
  var game = game_with(:first_steps, [combed(180)])
  buzz(edit game, :slow, 3)
  expect game.top.tortoises[0].body.center.x.to_fixed(2) == "390.06"
  for seconds in [1.0, 10.0] {
    game.advance(seconds)
    expect game.top.tortoises[0].body.center.x.to_fixed(2) == "412.75"
  }
}

test "a saved hairdo can't restyle Grandpa" {
  var notebook = Notebook()
  notebook.note_hairdo(:nap_time, :grandpa, uncombed())
  expect Game(:nap_time, notebook: notebook).top == Game(:nap_time).top
}

fn ticks_to_win(edit game: Game) -> Int {
  expect buzz(edit game, :slow, 30) == :solved
  game.attempt.ticks()
}

test "First steps takes the same time on every try" {
  var game = game_with(:first_steps, [combed(180)])
  for _ in 0..6 {
    expect ticks_to_win(edit game) == 3165
    game.start_over()
  }
}

test "an abandoned try doesn't change the next one's time" {
  (stage, hairdo, ticks) =
    each((Stage.first_steps, combed(180), 3165), (Stage.roundabout, lopsided(), 8435))

  (rhythm, seconds) = each((Rhythm.slow, 1.3), (Rhythm.slow, 1.35), (Rhythm.frantic, 0.7))
  var game = game_with(stage, [hairdo])
  game.buzzer.press(rhythm)
  game.advance(seconds)
  if rhythm == :frantic {
    for _ in 0..2 { game.flip(0) }
  } else {
    game.start_over()
    game.buzzer.is_on = false
    game.advance(2.0)
  }

  expect ticks_to_win(edit game) == ticks
}
