// A tuft is a spring. It flexes a little at any rhythm, and a lot at its own.
import math { tau }
import ./cut { Length }

// Everything on the table moves in steps of this length.
pub const steps_per_second = 480
pub const step_seconds = 1.0 / F64(steps_per_second)

// With less damping a tuft would be choosier about its rhythm, and slower to wake.
const damping = 0.13

// `splay` is how far the tip has swung the way it's combed. `press` is how fast it's swinging,
// which it does as it's squashed against the table. Both reach about 1 when the tuft is wide awake.
pub data Flex { splay: F64 = 0.0, press: F64 = 0.0 }

// `shake` is the table's motion at this moment, from -1 to 1.
pub fn Flex.shaken(self, shake: F64, length: Length) -> Flex {
  turn = tau * length.hertz * step_seconds
  press = @press + turn * (2.0 * damping * (shake - @press) - @splay)
  Flex { splay: @splay + turn * press, press }
}

pub fn Flex.wakefulness(self) -> F64 { (@splay * @splay + @press * @press).sqrt() }

// The wakefulness that a tuft settles at, when the table shakes steadily at full strength.
pub fn response(length: Length, hertz: F64) -> F64 {
  detuning = (hertz / length.hertz - length.hertz / hertz) / (2.0 * damping)
  1.0 / (1.0 + detuning * detuning).sqrt()
}
