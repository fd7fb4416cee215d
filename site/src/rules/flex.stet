// A tuft is a spring. It flexes a little at any rhythm, and a lot at its own.
import math { tau }
import ./cut { Length }

// Everything on the table moves in steps of this length. With longer ones, a head that's wedged
// would be knocked from side to side in each step, and never come to rest.
pub const steps_per_second = 960
pub const step_seconds = 1.0 / F64(steps_per_second)

// With less damping a tuft would be choosier about its rhythm, and slower to wake.
const damping = 0.17

// The bristles cling together, so a tuft that flexes less than this only shivers in its sleep.
const drowse = 0.22

// `splay` is how far the tip has swung the way it's combed. `press` is how fast it's swinging,
// which it does as it's squashed against the table. `size` is how high `press` peaks. They all
// reach about 1 when the tuft is wide awake.
pub data Flex { splay: F64 = 0.0, press: F64 = 0.0, size: F64 = 0.0 }

// `shake` is the table's motion at this moment, from -1 to 1.
pub fn Flex.shaken(self, shake: F64, length: Length) -> Flex {
  // Nothing but a shake stirs a tuft that's at rest.
  claim if self == Flex {} and shake == 0.0 { result == Flex {} }

  turn = tau * length.hertz * step_seconds
  spring = 2.0 * damping * (shake - @press) - @splay
  press = @press + turn * spring

  // This is Teager's measure of a wave, which stays level through a cycle at any rhythm.
  size = max(0.0, @press * press - @splay * spring).sqrt()
  Flex { splay: @splay + turn * press, press, size }
}

fn wakefulness_at(size: F64) -> F64 { max(0.0, size - drowse) / (1.0 - drowse) }

// This is 0 for a tuft that's asleep, and about 1 for one that's wide awake.
pub fn Flex.wakefulness(self) -> F64 { wakefulness_at(@size) }

// The part of the flex that's more than a shiver, and so reaches the tip.
pub fn Flex.stroke(self) -> Flex {
  share = @wakefulness() / max(@size, drowse)
  Flex { splay: @splay * share, press: @press * share, size: @wakefulness() }
}

// The wakefulness that a tuft settles at, when the table shakes steadily at full strength.
pub fn response(length: Length, hertz: F64) -> F64 {
  detuning = (hertz / length.hertz - length.hertz / hertz) / (2.0 * damping)
  wakefulness_at(1.0 / (1.0 + detuning * detuning).sqrt())
}
