// Runs the table in real time, and keeps what there is to see of how it has gone.
import ./buzzer { Buzzer }
import ./cast { Character, Entrant }
import ./cut { Length }
import ./flex { Flex, step_seconds }
import ./pushes { Hand }
import ./scrub { Scrub }
import ./tabletop { Tabletop }
import ./tortoise { Tortoise }
import ./vector { Vector }

// A trail gets a new point each time that the tail has moved this far.
const trail_spacing = 6.0
pub const longest_trail = 240
const tail = Vector { x: -40.0 }

// What the pointer is doing on the table.
pub type Touch = nothing | scrubbing(Scrub) | pushing(Hand)

pub data Game {
  // These two lists are in the order of the table's tortoises.
  characters: List<Character>,
  trails: List<List<Vector>>,
  top: Tabletop,
  buzzer: Buzzer = Buzzer {},
  touch: Touch = :nothing,
  // The table's motion in the last step, from -1 to 1.
  shake: F64 = 0.0,
  // A spare tuft of each length feels the table too, so that the dial can show what's awake.
  gauges: [Flex; 3] = [Flex {}; 3],
  // Time that has passed, but isn't yet a whole step.
  spare_seconds: F64 = 0.0,
}

pub fn Game.new(entrants: [Entrant]) -> Game {
  Game {
    characters: entrants.map(it => it.character),
    trails: entrants.map(it => [it.body.to_table(tail)]),
    top: Tabletop { tortoises: entrants.map(it => Tortoise(it.body, it.hairdo)) },
  }
}

// The steps are all one length, so a tortoise takes the same path on any screen.
pub fn Game.advance(edit self, seconds: F64) {
  @spare_seconds += seconds
  while @spare_seconds >= step_seconds {
    @spare_seconds -= step_seconds
    @step()
  }

  @extend_trails()
}

fn Game.step(edit self) {
  // A hand on the table muffles the buzzer.
  @shake = if edit @touch is :scrubbing(scrub) { scrub.step() } else { @buzzer.step() }
  hand: Hand? = if @touch is :pushing(held) { held } else { none }
  @top.step(@shake, hand)
  for i, length in Length.all { @gauges[i] = @gauges[i].shaken(@shake, length) }
}

pub fn Game.wakefulness(self, length: Length) -> F64 {
  min(@gauges[Int(length)].wakefulness(), 1.0)
}

// Begins a drag, which pushes the tortoise that it starts on, or else scrubs the table.
pub fn Game.begin_drag(edit self, spot: Vector) {
  if @top.tortoise_at(spot) is some(index) {
    grip = @top.tortoises[index].body.from_table(spot)
    @touch = :pushing(Hand { tortoise: index, grip, target: spot })
  } else {
    @touch = :scrubbing(Scrub(spot))
    @buzzer.is_on = false
  }
}

pub fn Game.drag_to(edit self, spot: Vector) {
  match edit @touch {
    :scrubbing(scrub) => scrub.pointer = spot
    :pushing(hand) => hand.target = spot
    :nothing => {}
  }
}

pub fn Game.scrubbing_hertz(self) -> F64? {
  if @touch is :scrubbing(scrub) { scrub.hertz() } else { none }
}

fn Game.extend_trails(edit self) {
  for i, tortoise in @top.tortoises {
    spot = tortoise.body.to_table(tail)
    edit trail = @trails[i]
    if trail.last() is some(last) and (spot - last).length() < trail_spacing { continue }
    trail.push(spot)
    if trail.size > longest_trail { _ = trail.remove(0) }
  }
}
