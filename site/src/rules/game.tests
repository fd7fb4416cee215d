import ../helpers { combed_straight, course_of }
import ./body { shell_radius }
import ./buzzer { Notch, Rhythm }
import ./cast { everyone, own_hairdo }
import ./cut { Cut }
import ./flex { steps_per_second }
import ./piece { lettuce_at, pot_at, tortoise_at }
import ./stages { built_in }
import ./styles { uncombed }
import ./tortoise { tuft_count }

fn buzzing_game() -> Game { Game { ..Game(:playpen), buzzer: Buzzer { is_on: true } } }

fn index_of(game: Game, who: Character) -> Int {
  game.looks.find_where(it => it.character == who) else panic("{who.label} isn't on this table")
}

test "the tortoises take the same paths at any frame rate" {
  var smooth = buzzing_game(), jerky = buzzing_game()
  for _ in 0..288 { smooth.advance(1.0 / 144.0) }
  for _ in 0..20 { jerky.advance(0.1) }

  // Half a step more keeps rounding from deciding whether the last step is taken.
  smooth.advance(step_seconds / 2.0)
  jerky.advance(step_seconds / 2.0)
  expect smooth.top == jerky.top
  expect smooth.top != buzzing_game().top
}

test "the cast begins clear of each other, so nobody stirs until the table does" {
  var game = Game(:playpen)
  game.advance(2.0)
  expect game.top.tortoises.map(it => it.body) == everyone().map(it => it.body)
}

// They end up cheek to cheek at the fence.
test "Fig and Grandpa come to rest when a frantic buzzer is switched off" {
  var game = Game(:playpen)
  game.buzzer.press(:frantic)
  game.advance(10.0)
  game.buzzer.press(:frantic)
  game.advance(4.0)
  before = game.top.bodies()
  game.step()
  for i in [Character.fig, :grandpa].map(who => index_of(game, who)) {
    expect game.top.tortoises[i].body.heading.is_near(before[i].heading, 1e-6)
    expect game.looks[i].footfalls.percents() == [100, 0, 0]
  }
}

test "on any stage, a tortoise with upright tufts isn't drawn toward the lettuce or anything else" {
  stage = each(built_in.filter(it => it.layout().entrants.all(who => who.role == :yours)))
  var notebook = Notebook()
  for entrant in stage.layout().entrants {
    notebook.note_hairdo(stage, entrant.character, uncombed())
  }

  var game = Game(stage, notebook: notebook)
  game.buzzer.press(each(Rhythm.all))
  start = stage.layout().entrants.map(it => it.body)

  // Gripping tufts would undo a gentle pull as soon as it stopped, so this looks after every step.
  for _ in 0..3 * steps_per_second {
    game.step()
    expect game.top.bodies() == start
  }
}

test "a flip starts a puzzle over and stops the buzzer, but leaves the playpen as it is" {
  stage = each(Stage.playpen, Stage.nap_time)
  var game = Game(stage)
  start = game.top.tortoises[0].body
  game.buzzer.press(:slow)
  game.advance(0.8)
  game.flip(0)
  expect game.top.tortoises[0].is_flipped and game.attempt.steps == 0
  expect (game.top.tortoises[0].body == start) == stage.is_puzzle()
  expect game.buzzer.is_on != stage.is_puzzle()
}

test "setting a tortoise down in a puzzle leaves a running buzzer on" {
  var game = Game(:first_steps)
  game.flip(0)
  game.buzzer.press(:slow)
  game.flip(0)
  expect game.buzzer.is_playing(:slow)
}

test "each tortoise's tape ends with the contacts that its own tufts have" {
  var game = buzzing_game()
  for _ in 0..60 {
    for _ in 0..steps_per_sample { game.step() }
    for i, tortoise in game.top.tortoises {
      expect game.looks[i].footfalls.samples.last() == tortoise.tufts.map(it => it.contact)
    }
  }
}

test "starting over leaves each tortoise whichever way up it was" {
  var game = Game(each(Stage.playpen, Stage.dinner_for_three))
  start = game.top.bodies()
  game.flip(0)
  game.flip(2)
  game.buzzer.press(:slow)
  game.advance(1.0)
  game.start_over()
  expect game.top.bodies() == start
  expect game.top.tortoises[..3].map(it => it.is_flipped) == [true, false, true]
  expect game.looks[..3].map(it => it.roll) == [1.0, 0.0, 1.0]
}

test "a playpen that's started over with the buzzer on plays out like a new one" {
  var used = Game(:playpen), unused = Game(:playpen)
  used.buzzer.press(:brisk)
  used.advance(2.3)
  used.start_over()
  expect used.buzzer.is_playing(:brisk)
  unused.buzzer.press(:brisk)
  used.advance(5.0)
  unused.advance(5.0)
  expect used.top.bodies() == unused.top.bodies()
}

// The proofs stop at the laying of the table, and nobody starts the buzzer in that very step.
test "on any stage, neither an earlier try nor a wait before the first shake changes the paths" (
  drawn: Stage,
  is_course: Bool,
  cut: Cut,
  earlier: Notch,
  notch: Notch,
  earlier_steps: u8,
  idle_steps: u8,
) {
  // No layout that's generated keeps the rules, so this one is made by hand.
  course = course_of([
    tortoise_at(:mabel, 260, 300),
    tortoise_at(:otto, 384, 300, facing: 180),
    pot_at(260, 376, 30),
    lettuce_at(260, 225),
  ])

  stage: Stage = if is_course { :course("a", course) } else { drawn }
  var notebook = Notebook()
  notebook.add_course("a", course)
  for entrant in stage.layout().entrants {
    notebook.note_hairdo(stage, entrant.character, List.filled(tuft_count, cut))
  }

  var used = Game(stage, notebook: notebook), unused = Game(stage, notebook: notebook)
  used.buzzer = Buzzer { is_on: true, notch: earlier }
  for _ in 0..earlier_steps { used.step() }
  used.start_over()
  used.buzzer.is_on = false
  for _ in 0..idle_steps { used.step() }

  used.buzzer = Buzzer { ..used.buzzer, is_on: true, notch }
  unused.buzzer = Buzzer { is_on: true, notch }
  used.advance(1.0)
  unused.advance(1.0)
  expect used.top.bodies() == unused.top.bodies() and used.attempt == unused.attempt
}

test "in a puzzle nobody can be pushed by hand, and a borrowed tortoise can't be flipped" {
  var game = Game(:remote_control)
  game.flip(0)
  expect not game.top.tortoises[0].is_flipped
  game.press(game.top.tortoises[0].body.center)
  game.begin_drag()
  expect game.touch is :scrubbing(_)
}

fn hairdos(game: Game) -> List<Hairdo> { game.top.tortoises.map(it => it.hairdo()) }

test "combing all alike in the playpen changes the hairdos, and nothing else" {
  var game = buzzing_game()
  for who in [Character.otto, :pip] { game.flip(index_of(game, who)) }
  game.advance(1.3)
  before = copy game
  replaced = game.comb_all_alike(index_of(game, :otto), Notebook())
  expect hairdos(game) == List.filled(6, own_hairdo(:otto))
  expect game.top.bodies() == before.top.bodies() and game.buzzer == before.buzzer
  expect game.top.tortoises.map(it => it.is_flipped) == [false, false, true, true, false, false]
  expect replaced == [Character.mabel, :dizzy, :pip, :fig, :grandpa].map(character => Replaced {
    character,
    hairdo: own_hairdo(character),
  })
}

test "with Mabel's hairdo, all who are on their feet spin right on Brisk" {
  var game = Game(:playpen)
  game.buzzer.press(:brisk)
  game.advance(0.5)
  for who in [Character.mabel, :pip] { game.flip(index_of(game, who)) }
  _ = game.comb_all_alike(index_of(game, :mabel), Notebook())
  before = game.top.bodies()
  game.advance(3.0)
  for i in [Character.dizzy, :otto, :fig, :grandpa].map(who => index_of(game, who)) {
    body = game.top.tortoises[i].body
    expect body.heading > before[i].heading + 1.0
      and (body.center - before[i].center).length() < 5.0
  }
}

test "a tortoise that's on its feet gives nobody its hairdo" {
  var game = buzzing_game()
  expect game.comb_all_alike(0, Notebook()).is_empty() and game == buzzing_game()
}

test "combing all alike passes over a tortoise that's on loan or asleep" {
  course = course_of([
    tortoise_at(:mabel, 100, 100),
    tortoise_at(:otto, 100, 300, part: :on_loan(own_hairdo(:otto))),
    tortoise_at(:fig, 100, 500),
    tortoise_at(:grandpa, 500, 100, part: :asleep(own_hairdo(:grandpa))),
    lettuce_at(800, 500),
  ])

  var game = Game(:course("a", course))
  game.flip(0)
  game.restyle(0, combed_straight())
  expect game.comb_all_alike(0, Notebook()) == [Replaced { character: :fig, hairdo: uncombed() }]
  expect hairdos(game)
    == [combed_straight(), own_hairdo(:otto), combed_straight(), own_hairdo(:grandpa)]
}

// Mabel's tufts are upright. Otto may wear others, and another tab may have saved others for him.
test "combing all alike starts a puzzle over unless all are alike, both as worn and as saved" {
  (worn, saved) = (each(uncombed(), own_hairdo(:otto)), each(uncombed(), combed_straight()))
  var notebook = Notebook()
  notebook.note_hairdo(:dinner_for_three, :otto, worn)
  var game = Game(:dinner_for_three, notebook: notebook)
  start = game.top.bodies()
  game.flip(0)
  game.buzzer.press(:slow)
  game.advance(1.0)
  notebook.note_hairdo(:dinner_for_three, :otto, saved)

  before = copy game
  replaced = game.comb_all_alike(0, notebook)
  expect replaced.is_empty() == (saved == uncombed())
  expect replaced.all(it => it == Replaced { character: :otto, hairdo: saved })
  if worn == uncombed() and saved == uncombed() {
    expect game == before
  } else {
    expect hairdos(game) == List.filled(3, uncombed()) and game.top.bodies() == start
    expect game.attempt.steps == 0 and not game.buzzer.is_on
  }
}

test "tortoises that are combed alike in mid-stride don't stir on a still table" (
  cut: Cut,
  notch: Notch,
  steps: u8,
) {
  var game = Game(:playpen)
  game.flip(0)
  game.restyle(0, List.filled(tuft_count, cut))
  game.buzzer = Buzzer { is_on: true, notch }
  for _ in 0..steps { game.step() }
  game.buzzer.is_on = false
  before = game.top.bodies()
  _ = game.comb_all_alike(0, Notebook())
  for _ in 0..100 {
    game.step()
    expect game.top.bodies() == before
  }
}

// Their old tufts were braced against those pushes, and the new ones have to take up the strain.
test "tortoises that lean on each other or the fence settle by less than a unit, once recombed" {
  var game = Game(:playpen)
  game.flip(0)
  game.buzzer.press(each(Rhythm.all))
  game.advance(10.0)
  game.buzzer.is_on = false
  game.advance(4.0)
  before = game.top.bodies()
  _ = game.comb_all_alike(0, Notebook())
  expect game.top.bodies() == before
  game.advance(2.0)
  for i, body in game.top.bodies() {
    expect (body.center - before[i].center).length() < 1.0
    expect body.heading.is_near(before[i].heading, 1.0.to_radians())
  }
}

type Who = Int where 0 <= it < 6
type Move = buzz(Notch) | flip(Who) | style(Who, Cut) | push(Who, i16, i16) | let_go

fn make(edit game: Game, move: Move) {
  match move {
    :buzz(notch) => game.buzzer = Buzzer { is_on: true, notch }
    :flip(who) => game.flip(who)
    :style(who, cut) => {
      game.flip(who)
      game.restyle(who, List.filled(tuft_count, cut))
      game.flip(who)
    }
    :push(who, x, y) => {
      game.press(game.top.tortoises[who].body.center + Vector { y: 20.0 })
      game.begin_drag()
      game.drag_to(Vector { x: F64(x), y: F64(y) })
    }
    :let_go => game.end_drag()
  }
}

// Shells are a little soft, and are drawn 3 units smaller than they are.
test "however they're combed, shaken and pushed, no tortoise sinks far into another" (
  moves: [Move; 6],
) {
  var game = buzzing_game()
  for move in moves {
    make(edit game, move)
    game.advance(1.0)
    for i, one in game.top.tortoises {
      expect one.body.heading.is_finite() and one.tufts.all(it => it.tip.length().is_finite())
      for other in game.top.tortoises[..i] {
        expect (one.body.center - other.body.center).length() > 2.0 * shell_radius - 18.0
      }
    }
  }
}
