// Sentences that the page builds from what's happening.
import ./rules/cut { Cut, Length }
import ./rules/flex { response }
import ./rules/game { Game }

// A tuft that's less awake than this hardly moves its tortoise.
const stirring = 0.12

pub fn rattle_report(game: Game) -> Text {
  if game.scrubbing_hertz() is some(hertz) { return "Scrubbing {rhythm_report(hertz)}" }
  if game.touch is :scrubbing(_) { return "Keep scrubbing to and fro, in a steady rhythm." }
  if game.buzzer.is_on { return "Buzzing {rhythm_report(game.buzzer.hertz())}" }
  "The table is still. Scrub it, or start the buzzer."
}

fn rhythm_report(hertz: F64) -> Text {
  awake = Length.all.filter(length => response(length, hertz) > stirring)
  tufts = if awake.is_empty() {
    "no"
  } else {
    "the " + awake.map(it => Text(it.name)).join(" and ")
  }

  "{hertz.to_fixed(1)} times a second wakes {tufts} tufts."
}

expect rhythm_report(2.0) == "2.0 times a second wakes the long tufts."
expect rhythm_report(5.7) == "5.7 times a second wakes the medium and short tufts."
expect rhythm_report(0.9) == "0.9 times a second wakes no tufts."

const compass = [
  "nose", "front right", "right", "back right", "tail", "back left", "left", "front left",
]

pub fn tuft_report(index: Int, cut: Cut) -> Text {
  toward = compass[(cut.bearing + 22) / 45 % 8]
  combing = if cut.slant == 0 { "upright" } else { "{cut.slant}° to the {toward}" }
  "Tuft {index + 1}: {cut.length.name}, {combing}"
}

expect tuft_report(0, Cut {}) == "Tuft 1: long, upright"

expect tuft_report(11, Cut { length: :short, bearing: 345, slant: 5 })
  == "Tuft 12: short, 5° to the nose"
