// Turns a pointer that's rubbing to and fro into a shake, and times its strokes.
//
// Its rhythm is read from those in two ways, which are meant to differ. The needle on the dial has
// to answer the hand at once, so it goes by `quick_hertz`, from the last two strokes. The sentence
// under the dial has to hold still, and to tell of scrubs that are far too slow for the dial, so
// meter.stet takes its rhythm over several seconds, and waits much longer before it gives up.
import ./flex { step_seconds }
import ./vector { Vector }

// The table trails the pointer by this long, which smooths the jumps between its events.
const lag_seconds = 0.02

// It takes about this long to notice that the rubbing has changed direction.
const aiming_seconds = 0.2

// At this speed a rub shakes the table about as hard as it can.
const brisk_speed = 250.0

// A hard rub is nearly a square wave, which wakes a tuft as much as a taller smooth one would.
const hardest_shake = 0.85

// The needle goes once a stroke lasts this long, which is well past the slow end of the dial.
const longest_quick_stroke_seconds = 0.6

pub type Scrub {
  pub pointer: Vector,
  // Where the table's grip on the pointer has got to.
  follower: Vector,
  // The line that the rubbing is along, so that any direction will do, and so will circles.
  axis: Vector = Vector { x: 1.0 },
  is_outward: Bool = true,
  // The most effort that has gone into this stroke. A fifth of that the other way ends it.
  peak: F64 = 0.0,
  // How long the stroke in progress has lasted, and how long the last two did.
  pub readonly stroke_seconds: F64 = 0.0,
  pub readonly earlier_seconds: (F64, F64) = (F64.infinity(), F64.infinity()),
}

pub fn Scrub.new(pointer: Vector) -> Scrub { Scrub { pointer, follower: pointer } }

// Returns the shake that it gives the table in this step.
pub fn Scrub.step(edit self) -> F64 {
  velocity = (@pointer - @follower) / lag_seconds
  @follower += velocity * step_seconds
  effort = (velocity / brisk_speed).limited_to(1.0)
  along = effort.dot(@axis)
  outward = if along < 0.0 { -effort } else { effort }
  @axis = (@axis + outward * (step_seconds / aiming_seconds)).with_length(1.0)
  @time_strokes(along)
  along * hardest_shake
}

fn Scrub.time_strokes(edit self, along: F64) {
  @stroke_seconds += step_seconds
  onward = if @is_outward { along } else { -along }
  @peak = max(@peak, onward)
  if onward >= -0.2 * @peak { return }
  (@is_outward, @peak) = (not @is_outward, -onward)
  @earlier_seconds = (@stroke_seconds, @earlier_seconds.0)
  @stroke_seconds = 0.0
}

// How many times a second it's going there and back just now, if its strokes are quick.
pub fn Scrub.quick_hertz(self) -> F64? {
  (last, before) = @earlier_seconds
  if max(@stroke_seconds, max(last, before)) > longest_quick_stroke_seconds { return none }
  1.0 / (last + before)
}

pub fn Scrub.has_just_turned(self) -> Bool { @stroke_seconds == 0.0 }
