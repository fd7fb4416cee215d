// One try at a puzzle: what has been eaten, how long it has taken, and how it has turned out.
import ./body { Body }
import ./flex { steps_per_second }
import ./pushes { Disc, head_of, shell_of }
import ./vector { Vector }

pub const leaf_radius = 22.0

// A sleeper wakes once he's been moved this far from the middle of his cushion.
const deepest_sleep = 24.0

// A puzzle's time is shown and saved in ticks. Best times are in people's browsers already, so this
// has to stay as it is, whatever the length of a step.
pub const ticks_per_second = 480

pub type Outcome = undecided | solved | woke_sleeper

pub data Leaf { center: Vector, is_eaten: Bool = false }
pub data Cushion { sleeper: Int, center: Vector }

pub type Attempt {
  pub readonly leaves: List<Leaf>,
  pub readonly cushion: Cushion?,
  pub readonly steps: Int = 0,
  pub readonly outcome: Outcome = :undecided,
}
  // A puzzle is never won with lettuce left over.
  claim if @outcome == :solved {
    every leaf in @leaves { leaf.is_eaten }
  }

pub fn Attempt.new(leaves: [Vector], cushion: Cushion?) -> Attempt {
  claim result.is_fresh() and identical(result.cushion, cushion)
  claim identical(result.leaves.map(leaf => leaf.center), leaves)

  Attempt { leaves: leaves.map(center => Leaf { center }), cushion }
}

pub spec fn Attempt.is_fresh(self) -> Bool {
  @steps == 0 and @outcome == :undecided and every leaf in @leaves { not leaf.is_eaten }
}

pub fn Attempt.ticks(self) -> Int { @steps * ticks_per_second / steps_per_second }

pub fn Attempt.eaten_count(self) -> Size { @leaves.count(leaf => leaf.is_eaten) }

// Whether some tortoise's shell or head is on the leaf.
pub spec fn is_touched(leaf: Leaf, bodies: [Body]) -> Bool {
  lettuce = Disc { center: leaf.center, radius: leaf_radius }
  any body in bodies {
    lettuce.touches(shell_of(body)) or lettuce.touches(head_of(body))
  }
}

fn is_reached(leaf: Leaf, bodies: [Body]) -> Bool {
  lettuce = Disc { center: leaf.center, radius: leaf_radius }
  bodies.any(body => lettuce.touches(head_of(body)) or lettuce.touches(shell_of(body)))
}

fn Attempt.is_sleeper_moved(self, bodies: [Body]) -> Bool {
  cushion = @cushion else return false
  (bodies[cushion.sleeper].center - cushion.center).length() > deepest_sleep
}

// The clock starts with the first shake. An attempt with no lettuce, as in the playpen, never ends.
pub fn Attempt.step(edit self, bodies: [Body], is_shaking: Bool) {
  // Once it's decided, neither the result nor the time can change.
  claim if old @outcome != :undecided { identical(self, old self) }

  // Until then, a leaf is eaten just when a tortoise touches it. It never moves or grows back.
  spec is_open = old @outcome == :undecided and not old @leaves.is_empty()
  claim @leaves.size == old @leaves.size and identical(@cushion, old @cushion)
  claim every i, leaf in old @leaves {
    is_eaten = leaf.is_eaten or (is_open and is_touched(leaf, bodies))
    identical(@leaves[i], Leaf { center: leaf.center, is_eaten })
  }

  // It's lost as the sleeper is moved off his spot, and otherwise won as the last leaf is eaten.
  claim if is_open {
    is_woken = @cushion is some(cushion)
      and bodies.get(cushion.sleeper) is some(sleeper)
      and (sleeper.center - cushion.center).length() > deepest_sleep
    is_all_eaten = every leaf in @leaves { leaf.is_eaten }
    @outcome == if is_woken { :woke_sleeper } else if is_all_eaten { :solved } else { :undecided }
  } else {
    @outcome == old @outcome
  }

  // The clock counts every step from the first shake, even those in which the table is still.
  claim @steps == old @steps + if is_open and (is_shaking or old @steps > 0) { 1 } else { 0 }

  if @outcome != :undecided or @leaves.is_empty() { return }
  if is_shaking or @steps > 0 { @steps += 1 }
  for edit leaf in @leaves {
    if is_reached(leaf, bodies) { leaf.is_eaten = true }
  }

  if @is_sleeper_moved(bodies) {
    @outcome = :woke_sleeper
  } else if @leaves.all(leaf => leaf.is_eaten) {
    @outcome = :solved
  }
}
