// Sentences that the page builds from what's happening.
import ./rules/buzzer { Buzzer }
import ./rules/cut { Length }
import ./rules/flex { response }

// A tuft that's less awake than this hardly moves its tortoise.
const stirring = 0.12

pub fn rattle_report(buzzer: Buzzer) -> Text {
  if not buzzer.is_on { return "The table is still. Scrub it, or start the buzzer." }
  "Buzzing {rhythm_report(buzzer.hertz())}"
}

fn rhythm_report(hertz: F64) -> Text {
  awake = Length.all.filter(length => response(length, hertz) > stirring)
  tufts = if awake.is_empty() {
    "no"
  } else {
    "the " + awake.map(it => Text(it.name)).join(" and ")
  }

  "{hertz.to_fixed(1)} times a second wakes {tufts} tufts."
}

expect rhythm_report(2.0) == "2.0 times a second wakes the long tufts."
expect rhythm_report(5.7) == "5.7 times a second wakes the medium and short tufts."
expect rhythm_report(0.9) == "0.9 times a second wakes no tufts."
