// Decides whether a tuft grips, slips or is lifted, from nothing but its load and its slant.
import ./vector { Vector }

pub type Contact = gripping | slipping | lifted

// How many degrees a tuft leans from upright.
pub const steepest_slant = 45
pub type Slant = Int where 0 <= it <= steepest_slant

// What a tuft is asked to carry. `down` presses it onto the table, and `sideways` tries to slide
// its tip. That's measured the way the tuft is combed, so a positive x drives the tip point first.
pub data Load { down: F64 = 0.0, sideways: Vector = Vector {} }

// An upright tuft holds this much sideways for each unit that presses it down.
const friction = 0.6

// Each degree of slant adds this much to the friction of a tip that's driven point first, and
// takes as much from one that's dragged the other way.
const bite_per_degree = 0.005

// The sideways loads that a tuft can hold make a disc, which its slant moves off center.
fn center_of_grip(load: Load, slant: Slant) -> Vector {
  Vector { x: bite_per_degree * F64(slant) * load.down }
}

pub fn contact_for(load: Load, slant: Slant) -> Contact {
  spec along = load.sideways.x - 0.005 * F64(slant) * load.down
  spec across = load.sideways.y
  spec is_held = (along * along + across * across).sqrt() <= 0.6 * load.down
  claim (result == :lifted) == not (load.down > 0.0)
  claim (result == :gripping) == (load.down > 0.0 and is_held)
  claim (result == :slipping) == (load.down > 0.0 and not is_held)

  if not (load.down > 0.0) { return :lifted }
  strain = load.sideways - center_of_grip(load, slant)
  if strain.length() <= friction * load.down { :gripping } else { :slipping }
}

// How much of the sideways load the table bears. The rest is lost as the tip slides or swings.
pub fn borne(load: Load, slant: Slant) -> Vector {
  claim if contact_for(load, slant) == :lifted { result == Vector {} }
  claim if contact_for(load, slant) == :gripping { identical(result, load.sideways) }

  // A slipping tuft bears just what friction can hold, at the edge of the disc nearest its pull.
  claim if contact_for(load, slant) == :slipping {
    bite = Vector { x: 0.005 * F64(slant) * load.down }
    excess = load.sideways - bite
    identical(result, bite + excess * (0.6 * load.down / excess.length()))
  }

  match contact_for(load, slant) {
    :gripping => load.sideways
    :slipping => {
      center = center_of_grip(load, slant)
      center + (load.sideways - center).with_length(friction * load.down)
    }
    :lifted => Vector {}
  }
}

// However it's slanted, a tuft that's pressed down never slips unless something pulls it sideways.
pub proof fn never_slips_by_itself(down: F64, slant: Slant) {
  require 0.001 <= down <= 1000.0
  claim contact_for(Load { down }, slant) == :gripping
}

// A tortoise weighs 12, and a pull is a distance on a table that's 960 across.
pub spec fn Load.is_moderate(self) -> Bool {
  0.001 <= @down <= 1000.0 and @sideways.x.abs() <= 10_000.0 and @sideways.y.abs() <= 10_000.0
}

// However it's pulled, no tuft gets more from the table than friction allows. That's six tenths of
// what presses it down, and at most its slant's bite on top.
pub proof fn never_beats_friction(load: Load, slant: Slant) {
  require load.is_moderate()
  claim borne(load, slant).length() <= (0.6 + 0.005 * F64(slant)) * load.down + 1e-6
  claim borne(load, slant).is_moderate()

  (center, radius) = (center_of_grip(load, slant), friction * load.down)
  strain = load.sideways - center
  if contact_for(load, slant) == :gripping {
    vector.shift_adds_at_most_itself(strain, center.x, radius)
  } else {
    vector.has_the_length_asked_for(strain, radius)
    vector.shift_adds_at_most_itself(strain.with_length(radius), center.x, radius + 1e-8)
  }
}
