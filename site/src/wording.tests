// The sentence under the dial, against what tortoises really do.
import math { tau }
import ./helpers { course_of }
import ./rules/cast { Character }
import ./rules/notebook { Notebook }
import ./rules/piece { lettuce_at, tortoise_at }
import ./rules/vector { Vector }

// A smooth and steady scrub. `tenths` is its rate in tenths of a hertz, and `lead` is how far
// through a cycle it begins, in eighths.
data Rubbing {
  tenths: Tenths,
  stroke: Stroke,
  degrees: u8 = 0,
  lead: u8 = 0,
  screen: Screen = :usual,
}

type Tenths = Int where 2 <= it <= 120
type Stroke = Int where 1 <= it <= 960

table Screen | frames_per_second: Int {
  slow       | 30
  usual      | 60
  quick      | 144
}

fn Rubbing.hertz(self) -> F64 { F64(@tenths) / 10.0 }

fn Rubbing.spot(self, seconds: F64) -> Vector {
  swing = (tau * (@hertz() * seconds + F64(@lead) / 8.0)).cos()
  Vector.toward(F64(@degrees).to_radians()) * (F64(@stroke) / -2.0 * swing)
}

fn take_hold(edit game: Game, rubbing: Rubbing) {
  game.press(rubbing.spot(0.0))
  game.begin_drag()
}

// Scrubs from one whole second to another, and returns the sentences that follow each other.
fn rub(edit game: Game, rubbing: Rubbing, from: Int, to: Int) -> List<Text> {
  var sentences = List<Text>()
  rate = rubbing.screen.frames_per_second
  for frame in from * rate..to * rate {
    game.drag_to(rubbing.spot(F64(frame) / F64(rate)))
    game.advance(1.0 / F64(rate))
    sentence = rattle_report(game)
    if sentences.last() != sentence { sentences.push(sentence) }
  }

  sentences
}

test "a slow scrub is said to stir the tufts that walk Grandpa off his spot" {
  (lead, ticks) = each((u8(0), 6321), (u8(2), 5715), (u8(4), 5597))
  var game = Game(:nap_time)
  rubbing = Rubbing { tenths: 10, stroke: 300, lead }
  take_hold(edit game, rubbing)
  expect rub(edit game, rubbing, 0, 2).all(it => not it.contains("no tufts"))
  expect rub(edit game, rubbing, 2, 14)
    == ["Scrubbing 1.0 times a second faintly stirs the long and medium tufts."]
  expect game.attempt.outcome == :woke_sleeper and game.attempt.ticks() == ticks
}

test "a scrub is said to stir Mabel's tufts if it walks her, and none if it's too small to" {
  (length, tenths, stroke, effect) = each(
    (Length.medium, 13, 280, "faintly stirs the long, medium and short tufts"),
    (Length.short, 27, 240, "faintly stirs the long, medium and short tufts"),
    (Length.long, 20, 10, "wakes no tufts"),
    (
      Length.long,
      20,
      100,
      "fully wakes the long tufts and faintly stirs the medium and short ones",
    ),
  )

  var notebook = Notebook()
  notebook.note_hairdo(:first_steps, :mabel, List.filled(12, Cut { length, slant: 40 }))
  var game = Game(:first_steps, notebook: notebook)
  rubbing = Rubbing { tenths, stroke }
  take_hold(edit game, rubbing)
  _ = rub(edit game, rubbing, 0, 2)
  expect rub(edit game, rubbing, 2, 10)
    == ["Scrubbing {rubbing.hertz().to_fixed(1)} times a second {effect}."]
  walk = game.top.tortoises[0].body.center.x - 260.0
  if stroke == 10 { expect walk == 0.0 } else { expect walk > 10.0 }
}

test "a very slow scrub has a sentence, though it has no rhythm for the needle" {
  var game = Game(:playpen)
  rubbing = Rubbing { tenths: 5, stroke: 300, screen: each(Screen.slow, Screen.usual) }
  take_hold(edit game, rubbing)
  _ = rub(edit game, rubbing, 0, 8)
  expect rattle_report(game) == "Scrubbing 0.5 times a second faintly stirs the long tufts."
  expect game.needle_hertz() is none
}

// A tortoise for each length of tuft, with all twelve that length and 40° to the tail.
fn race() -> Game {
  runners = Length.all.map(
    length => tortoise_at(
      Character.all[Int(length)],
      50,
      100 + 200 * Int(length),
      part: :on_loan(List.filled(12, Cut { length, slant: 40 })),
    )
  )

  Game(:course("", course_of(runners + [lettuce_at(100, 200)])))
}

fn walks(game: Game) -> List<F64> { game.top.tortoises.map(it => it.body.center.x - 50.0) }

fn check_sentence(rubbing: Rubbing) {
  var game = race()
  take_hold(edit game, rubbing)

  // A scrub is steady once it has gone on for four seconds, and three cycles.
  steady = max(4, 30.ceil_div(rubbing.tenths))
  _ = rub(edit game, rubbing, 0, steady)
  before = walks(game)
  sentences = rub(edit game, rubbing, steady, steady + 10)
  for i, walk in walks(game) {
    name = Length.all[i].name
    for sentence in sentences {
      is_wide_awake = sentence.cut_text("faintly").0.contains(name)
      if walk - before[i] >= 10.0 { expect sentence.contains(name) }
      if walk.abs() < 0.1 { expect not sentence.contains(name) }
      if walk - before[i] >= 300.0 { expect is_wide_awake }
      if walk < 150.0 { expect not is_wide_awake }
    }
  }

  // It may settle late, but it never goes back and forth.
  expect sentences.size <= 3 and Set.of(sentences).size == sentences.size
}

test "a steady scrub's sentence names the tufts that walk, and none that don't, without flicker" (
  rubbing: Rubbing,
) {
  check_sentence(rubbing)
}

test "so it does from the slowest scrub to the quickest, and the smallest to the largest" {
  check_sentence(Rubbing {
    tenths: each(3, 5, 7, 8, 10, 13, 20, 27, 40, 57, 77, 110),
    stroke: each(2, 10, 14, 30, 100, 280, 900),
  })
}

test "the sentence lasts as long as a scrub does, and follows it as it changes or stops" {
  var game = Game(:playpen)
  (wide, tiny) = (Rubbing { tenths: 20, stroke: 30 }, Rubbing { tenths: 20, stroke: 10 })
  take_hold(edit game, wide)
  _ = rub(edit game, wide, 0, 4)
  expect rub(edit game, wide, 4, 40) == ["Scrubbing 2.0 times a second fully wakes the long tufts."]
  _ = rub(edit game, tiny, 40, 43)
  expect rub(edit game, tiny, 43, 46) == ["Scrubbing 2.0 times a second wakes no tufts."]

  // These two shake the table about as hard, but only the larger jolts the short tufts.
  (large, slow) = (Rubbing { tenths: 10, stroke: 900 }, Rubbing { tenths: 10, stroke: 300 })
  _ = rub(edit game, large, 46, 50)
  expect rub(edit game, large, 50, 56)
    == ["Scrubbing 1.0 times a second faintly stirs the long, medium and short tufts."]
  _ = rub(edit game, slow, 56, 59)
  expect rub(edit game, slow, 59, 62)
    == ["Scrubbing 1.0 times a second faintly stirs the long and medium tufts."]

  if each(true, false) { game.advance(1.0) } else { take_hold(edit game, slow) }
  expect rattle_report(game) == "Keep scrubbing to and fro, in a steady rhythm."
}

test "a scrub takes each length of tuft as far as it always has" {
  var game = race()
  rubbing = Rubbing { tenths: 13, stroke: 280 }
  take_hold(edit game, rubbing)
  _ = rub(edit game, rubbing, 0, 10)
  expect walks(game).map(it => it.to_fixed(4)) == ["122.8438", "110.8135", "13.7550"]
}
