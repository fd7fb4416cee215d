// The sentence under the dial, against what tortoises really do.
import math { tau }
import ./rules/notebook { Notebook }
import ./rules/vector { Vector }

// A smooth and steady scrub. `tenths` is its rate in tenths of a hertz, and `lead` is how far
// through a cycle it begins, in eighths.
data Rubbing {
  tenths: Tenths,
  stroke: Stroke,
  degrees: u8 = 0,
  lead: u8 = 0,
  screen: Screen = :usual,
}

type Tenths = Int where 2 <= it <= 120
type Stroke = Int where 1 <= it <= 960

table Screen | frames_per_second: Int {
  slow       | 30
  usual      | 60
  quick      | 144
}

fn Rubbing.hertz(self) -> F64 { F64(@tenths) / 10.0 }

fn Rubbing.spot(self, seconds: F64) -> Vector {
  swing = (tau * (@hertz() * seconds + F64(@lead) / 8.0)).cos()
  Vector.toward(F64(@degrees).to_radians()) * (F64(@stroke) / -2.0 * swing)
}

fn take_hold(edit game: Game, rubbing: Rubbing) {
  game.press(rubbing.spot(0.0))
  game.begin_drag()
}

// Scrubs from one whole second to another, and returns the sentences that follow each other.
fn rub(edit game: Game, rubbing: Rubbing, from: Int, to: Int) -> List<Text> {
  var sentences = List<Text>()
  rate = rubbing.screen.frames_per_second
  for frame in from * rate..to * rate {
    game.drag_to(rubbing.spot(F64(frame) / F64(rate)))
    game.advance(1.0 / F64(rate))
    sentence = rattle_report(game)
    if sentences.last() != sentence { sentences.push(sentence) }
  }

  sentences
}

test "a slow scrub is said to stir the tufts that walk Grandpa off his spot" {
  (lead, ticks) = each((u8(0), 6321), (u8(2), 5715), (u8(4), 5597))
  var game = Game(:nap_time)
  rubbing = Rubbing { tenths: 10, stroke: 300, lead }
  take_hold(edit game, rubbing)
  expect rub(edit game, rubbing, 0, 2).all(it => not it.contains("no tufts"))
  expect rub(edit game, rubbing, 2, 14)
    == ["Scrubbing 1.0 times a second faintly stirs the long and medium tufts."]
  expect game.attempt.outcome == :woke_sleeper and game.attempt.ticks() == ticks
}

test "a scrub is said to stir Mabel's tufts if it walks her, and none if it's too small to" {
  (length, tenths, stroke, effect) = each(
    (Length.medium, 13, 280, "faintly stirs the long, medium and short tufts"),
    (Length.short, 27, 240, "faintly stirs the long, medium and short tufts"),
    (Length.long, 20, 10, "wakes no tufts"),
    (
      Length.long,
      20,
      100,
      "fully wakes the long tufts and faintly stirs the medium and short ones",
    ),
  )

  var notebook = Notebook()
  notebook.note_hairdo(:first_steps, :mabel, List.filled(12, Cut { length, slant: 40 }))
  var game = Game(:first_steps, notebook: notebook)
  rubbing = Rubbing { tenths, stroke }
  take_hold(edit game, rubbing)
  _ = rub(edit game, rubbing, 0, 2)
  expect rub(edit game, rubbing, 2, 10)
    == ["Scrubbing {rubbing.hertz().to_fixed(1)} times a second {effect}."]
  walk = game.top.tortoises[0].body.center.x - 260.0
  if stroke == 10 { expect walk == 0.0 } else { expect walk > 10.0 }
}
