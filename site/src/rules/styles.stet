// Ready-made hairdos. Each gives four tufts to each length, so it has a gait for each rhythm.
import ./cut { Cut, Length, bearing_of }
import ./tortoise { Hairdo, roots, tuft_count }
import ./vector { Vector }

pub table Gait | label: Str {
  still        | "Stands still"
  forward      | "Plods forward"
  backward     | "Backs away"
  spin_left    | "Spins left"
  spin_right   | "Spins right"
  circle_left  | "Circles left"
  circle_right | "Circles right"
  sidle_left   | "Sidles left"
  sidle_right  | "Sidles right"
}

// The long tufts are in the middle, the medium ones at the ends and the short ones at the sides.
pub fn hairdo_of(long: Gait, medium: Gait, short: Gait) -> Hairdo {
  gaits = [long, medium, short]
  List.filled_by(tuft_count, i => cut_for(gaits[i / 4], Length.all[i / 4], roots[i]))
}

pub fn uncombed() -> Hairdo { List.filled(tuft_count, Cut {}) }

// A tuft drives its tortoise away from the way it's combed.
fn cut_for(gait: Gait, length: Length, root: Vector) -> Cut {
  clockwise = Vector { x: -root.y, y: root.x }.with_length(1.0)
  tailward = Vector { x: -1.0 }
  (direction, slant) = match gait {
    :still => (tailward, 0)
    :forward => (tailward, 40)
    :backward => (-tailward, 40)
    :spin_left => (clockwise, 30)
    :spin_right => (-clockwise, 30)
    :circle_left => (tailward + clockwise * 0.4, 40)
    :circle_right => (tailward - clockwise * 0.4, 40)
    :sidle_left => (Vector { y: 1.0 }, 40)
    :sidle_right => (Vector { y: -1.0 }, 40)
  }

  Cut { length, bearing: bearing_of(direction), slant }
}
