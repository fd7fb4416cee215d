// Sentences that the page builds from what's happening.
import ./rules/attempt { ticks_per_second }
import ./rules/cut { Cut, Length }
import ./rules/edits { Refusal }
import ./rules/flex { response }
import ./rules/game { Game }
import ./rules/meter { Reading }
import ./rules/piece { Piece }
import ./rules/plan { Fault }
import ./rules/stages { Stage }

pub table brief(stage: Stage) -> Str {
  :playpen          => "Click a tortoise to flip it over and comb it, or drag one to push it. Scrub the table to and fro, or change the buzzer's rhythm, and see who goes where."
  :first_steps      => "Mabel's tufts stand upright, so she can't reach her lettuce. Flip her over, comb them toward her tail, set her down and play a slow rhythm."
  :remote_control   => "Otto is combed already, and does something different at each rhythm. Steer him to all three lettuces by switching between them."
  :there_and_back   => "A flip starts a puzzle over, so Pip needs two gaits at once. Trim some of her tufts shorter, and comb those the other way."
  :roundabout       => "Take Fig round the big pot. Tufts with less slant take shorter strides, so try combing one side more gently than the other."
  :nap_time         => "Get Dizzy to the lettuce without shaking Grandpa out of his place. There's one rhythm that he sleeps through."
  :dinner_for_three => "Three tortoises face three different ways. Can you comb them so that a single rhythm feeds them all?"
  :course(_, _)     => "Get all the lettuce eaten, as fast as you can."
}

// A puzzle's time, which is rounded down to a tenth of a second.
pub fn clock(ticks: Int) -> Text {
  tenths = ticks * 10 / ticks_per_second
  "{tenths / 10}.{tenths % 10} s"
}

expect clock(0) == "0.0 s" and clock(479) == "0.9 s" and clock(5904) == "12.3 s"

// Under the buzzer, a tuft that's less awake than this hardly moves its tortoise.
const least_wakefulness = 0.12

pub fn rattle_report(game: Game) -> Text {
  if game.scrub_reading() is some(reading) { return "Scrubbing {scrub_report(reading)}" }
  if game.touch is :scrubbing(_) { return "Keep scrubbing to and fro, in a steady rhythm." }
  if game.buzzer.is_on { return "Buzzing {rhythm_report(game.buzzer.hertz())}" }
  "The table is still. Scrub it, or start the buzzer."
}

fn rhythm_report(hertz: F64) -> Text {
  awake = Length.all.filter(length => response(length, hertz) > least_wakefulness)
  "{hertz.to_fixed(1)} times a second wakes {named(awake)} tufts."
}

fn named(lengths: [Length]) -> Text {
  match lengths {
    [] => "no"
    [only] => "the {only.name}"
    [.., last] =>
      "the {lengths[..lengths.size - 1].map(it => Text(it.name)).join(", ")} and {last.name}"
  }
}

expect rhythm_report(2.0) == "2.0 times a second wakes the long tufts."
expect rhythm_report(5.7) == "5.7 times a second wakes the medium and short tufts."
expect rhythm_report(0.9) == "0.9 times a second wakes no tufts."

fn scrub_report(reading: Reading) -> Text {
  awake = Length.all.filter(it => reading.stirrings[Int(it)] == :wide_awake)
  faint = Length.all.filter(it => reading.stirrings[Int(it)] == :faint)
  effect = match (awake.is_empty(), faint.is_empty()) {
    (true, true) => "wakes no tufts"
    (true, false) => "faintly stirs {named(faint)} tufts"
    (false, true) => "fully wakes {named(awake)} tufts"
    (false, false) => "fully wakes {named(awake)} tufts and faintly stirs {named(faint)} ones"
  }

  "{reading.hertz.to_fixed(1)} times a second {effect}."
}

const compass = [
  "nose", "front right", "right", "back right", "tail", "back left", "left", "front left",
]

pub fn tuft_report(index: Int, cut: Cut) -> Text {
  toward = compass[(cut.bearing + 22) / 45 % 8]
  combing = if cut.slant == 0 { "upright" } else { "{cut.slant}° to the {toward}" }
  "Tuft {index + 1}: {cut.length.name}, {combing}"
}

expect tuft_report(0, Cut {}) == "Tuft 1: long, upright"

expect tuft_report(11, Cut { length: :short, bearing: 345, slant: 5 })
  == "Tuft 12: short, 5° to the nose"

pub fn piece_report(piece: Piece) -> Text {
  what = match piece.kind {
    :tortoise(toy) => toy.character.label
    :pot(_) => "Pot"
    :lettuce => "Lettuce"
  }

  "{what} at {piece.x}, {piece.y}"
}

fn noun(piece: Piece, article: Str) -> Text {
  match piece.kind {
    :tortoise(toy) => toy.character.label
    :pot(_) => "{article} pot"
    :lettuce => "{article} lettuce"
  }
}

pub fn refusal(why: Refusal) -> Text {
  match why {
    :broken_rule(fault) => fault_report(fault)
    :no_room => "There's no room for that. Clear some first."
    :nothing_chosen => "Choose a piece first."
    :not_a_number => "Places, facings and sizes are whole numbers."
    :not_a_name => "A name has 1 to 30 characters."
    :overtaken => "Another tab changed this course just then. Try that again."
  }
}

fn fault_report(fault: Fault) -> Text {
  match fault {
    :nobody_awake => "A course needs a tortoise who's awake."
    :no_lettuce => "A course needs at least one lettuce."
    :too_many_pots => "A course can have 20 pots at most."
    :too_many_lettuces => "A course can have 10 lettuces at most."
    :odd_facing => "A tortoise faces in steps of 15°."
    :odd_pot => "A pot's radius is from 30 to 80."
    :wrong_sleeper => "Only Grandpa can be asleep."
    :twice(character) => "{character.label} is on the table already."
    :over_fence(piece) => "{noun(piece, "The")} would cross the fence."
    :overlap(one, other) => "{noun(one, "A")} would overlap {noun(other, "a")}."
  }
}
