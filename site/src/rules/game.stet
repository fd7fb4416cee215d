// Runs the table in real time, and keeps what there is to see of how it has gone.
import ./buzzer { Buzzer }
import ./cast { Entrant }
import ./cut { Length }
import ./flex { Flex, step_seconds }
import ./footfalls { steps_per_sample }
import ./look { Look }
import ./pushes { Hand }
import ./scrub { Scrub }
import ./tabletop { Tabletop }
import ./tortoise { Tortoise }
import ./vector { Vector }

// What the pointer is doing on the table.
pub type Touch = nothing | scrubbing(Scrub) | pushing(Hand)

pub data Game {
  top: Tabletop,
  // One for each of the table's tortoises, in their order.
  looks: List<Look>,
  buzzer: Buzzer = Buzzer {},
  touch: Touch = :nothing,
  // The table's motion in the last step, from -1 to 1.
  shake: F64 = 0.0,
  // A spare tuft of each length feels the table too, so that the dial can show what's awake.
  gauges: [Flex; 3] = [Flex {}; 3],
  steps: Int = 0,
  // Time that has passed, but isn't yet a whole step.
  spare_seconds: F64 = 0.0,
}

pub fn Game.new(entrants: [Entrant]) -> Game {
  Game {
    looks: entrants.map(it => Look(it.character, it.body)),
    top: Tabletop { tortoises: entrants.map(it => Tortoise(it.body, it.hairdo)) },
  }
}

// The steps are all one length, so a tortoise takes the same path on any screen.
pub fn Game.advance(edit self, seconds: F64) {
  @spare_seconds += seconds
  while @spare_seconds >= step_seconds {
    @spare_seconds -= step_seconds
    @step()
  }

  for i, tortoise in @top.tortoises { @looks[i].follow(tortoise, seconds) }
}

fn Game.step(edit self) {
  // A hand on the table muffles the buzzer.
  @shake = if edit @touch is :scrubbing(scrub) { scrub.step() } else { @buzzer.step() }
  hand: Hand? = if @touch is :pushing(held) { held } else { none }
  @top.step(@shake, hand)
  for i, length in Length.all { @gauges[i] = @gauges[i].shaken(@shake, length) }

  @steps += 1
  if @steps % steps_per_sample == 0 {
    for i, tortoise in @top.tortoises { @looks[i].footfalls.record(tortoise) }
  }
}

pub fn Game.wakefulness(self, length: Length) -> F64 {
  min(@gauges[Int(length)].wakefulness(), 1.0)
}

// Begins a drag, which pushes the tortoise that it starts on, or else scrubs the table.
pub fn Game.begin_drag(edit self, spot: Vector) {
  if @top.tortoise_at(spot) is some(index) {
    grip = @top.tortoises[index].body.from_table(spot)
    @touch = :pushing(Hand { tortoise: index, grip, target: spot })
  } else {
    @touch = :scrubbing(Scrub(spot))
    @buzzer.is_on = false
  }
}

pub fn Game.drag_to(edit self, spot: Vector) {
  match edit @touch {
    :scrubbing(scrub) => scrub.pointer = spot
    :pushing(hand) => hand.target = spot
    :nothing => {}
  }
}

pub fn Game.scrubbing_hertz(self) -> F64? {
  if @touch is :scrubbing(scrub) { scrub.hertz() } else { none }
}
