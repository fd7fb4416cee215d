// The buzzer that's clamped to the table, and shakes it at a steady rhythm.
import math { tau }
import ./cut { Length }
import ./flex { step_seconds }

// The dial has ten notches to the octave, and reaches half an octave past the tufts at each end.
pub const last_notch = 30
pub type Notch = Int where 0 <= it <= last_notch

// The marked places on the dial, each of which wakes one length of tuft.
pub table Rhythm | label: Str | notch: Notch | wakes: Length {
  slow           | "Slow"     | 5            | :long
  brisk          | "Brisk"    | 15           | :medium
  frantic        | "Frantic"  | 25           | :short
}

// These convert between hertz and a place on the dial, which may be between two notches.
pub fn hertz_at(place: F64) -> F64 { (0.5 + place / 10.0).exp2() }
pub fn place_of(hertz: F64) -> F64 { (hertz.log2() - 0.5) * 10.0 }

pub data Buzzer { is_on: Bool = false, notch: Notch = 5, phase: F64 = 0.0 }

pub fn Buzzer.hertz(self) -> F64 { hertz_at(F64(@notch)) }

pub fn Buzzer.is_playing(self, rhythm: Rhythm) -> Bool { @is_on and @notch == rhythm.notch }

// Starts a rhythm, or stops it if it's the one that's playing.
pub fn Buzzer.press(edit self, rhythm: Rhythm) {
  @is_on = not @is_playing(rhythm)
  @notch = rhythm.notch
}

// Returns the shake that it gives the table in this step.
pub fn Buzzer.step(edit self) -> F64 {
  claim if not @is_on { result == 0.0 }

  if not @is_on { return 0.0 }
  @phase = (@phase + tau * @hertz() * step_seconds).floor_mod(tau)
  @phase.sin()
}
