// Sentences that the page builds from what's happening.
import ./rules/attempt { ticks_per_second }
import ./rules/cut { Cut, Length }
import ./rules/flex { response }
import ./rules/game { Game }
import ./rules/stages { Stage }

pub table brief(stage: Stage) -> Str {
  :playpen          => "Click a tortoise to flip it over and comb it, or drag one to push it. Scrub the table to and fro, or change the buzzer's rhythm, and see who goes where."
  :first_steps      => "Mabel's tufts stand upright, so she can't reach her lettuce. Flip her over, comb them toward her tail, set her down and play a slow rhythm."
  :remote_control   => "Otto is combed already, and does something different at each rhythm. Steer him to all three lettuces by switching between them."
  :there_and_back   => "A flip starts a puzzle over, so Pip needs two gaits at once. Trim some of her tufts shorter, and comb those the other way."
  :roundabout       => "Take Fig round the big pot. Tufts with less slant take shorter strides, so try combing one side more gently than the other."
  :nap_time         => "Get Dizzy to the lettuce without shaking Grandpa out of his place. There's one rhythm that he sleeps through."
  :dinner_for_three => "Three tortoises face three different ways. Can you comb them so that a single rhythm feeds them all?"
  :course(_, _)     => "Get the tortoises to all the lettuce, as quickly as you can."
}

// A puzzle's time, which is rounded down to a tenth of a second.
pub fn clock(ticks: Int) -> Text {
  tenths = ticks * 10 / ticks_per_second
  "{tenths / 10}.{tenths % 10} s"
}

expect clock(0) == "0.0 s" and clock(479) == "0.9 s" and clock(5904) == "12.3 s"

// A tuft that's less awake than this hardly moves its tortoise.
const stirring = 0.12

pub fn rattle_report(game: Game) -> Text {
  if game.scrubbing_hertz() is some(hertz) { return "Scrubbing {rhythm_report(hertz)}" }
  if game.touch is :scrubbing(_) { return "Keep scrubbing to and fro, in a steady rhythm." }
  if game.buzzer.is_on { return "Buzzing {rhythm_report(game.buzzer.hertz())}" }
  "The table is still. Scrub it, or start the buzzer."
}

fn rhythm_report(hertz: F64) -> Text {
  awake = Length.all.filter(length => response(length, hertz) > stirring)
  tufts = if awake.is_empty() {
    "no"
  } else {
    "the " + awake.map(it => Text(it.name)).join(" and ")
  }

  "{hertz.to_fixed(1)} times a second wakes {tufts} tufts."
}

expect rhythm_report(2.0) == "2.0 times a second wakes the long tufts."
expect rhythm_report(5.7) == "5.7 times a second wakes the medium and short tufts."
expect rhythm_report(0.9) == "0.9 times a second wakes no tufts."

const compass = [
  "nose", "front right", "right", "back right", "tail", "back left", "left", "front left",
]

pub fn tuft_report(index: Int, cut: Cut) -> Text {
  toward = compass[(cut.bearing + 22) / 45 % 8]
  combing = if cut.slant == 0 { "upright" } else { "{cut.slant}° to the {toward}" }
  "Tuft {index + 1}: {cut.length.name}, {combing}"
}

expect tuft_report(0, Cut {}) == "Tuft 1: long, upright"

expect tuft_report(11, Cut { length: :short, bearing: 345, slant: 5 })
  == "Tuft 12: short, 5° to the nose"
