// The table's rattle, and the crunch of lettuce.
import browser
import ./play

pub var is_on = false

data Speaker { context: AudioContext, growl: GainNode }

// A browser allows sound only after a click, so this is made when it's first switched on.
var speaker: Speaker? = none

pub fn toggle() {
  if @speaker is none and window.supports("AudioContext") { @speaker = new_speaker() }
  @is_on = not @is_on and @speaker is not none
}

fn new_speaker() -> Speaker {
  context = AudioContext()
  tone = OscillatorNode(context, frequency: 62.0, type: :sawtooth)
  muffler = BiquadFilterNode(context, frequency: 420.0)
  growl = GainNode(context, gain: 0.0)
  tone.connect(muffler)
  muffler.connect(growl)
  growl.connect(context.destination)
  tone.start()
  Speaker { context, growl }
}

// The growl swells with each shake, so that the ear gets the same rhythm as the tufts.
task rattle {
  run while @is_on

  Speaker { context, growl } = @speaker else return
  loop {
    _ = await Window.next_frame()

    // Each frame cancels the last one's fade, which is left to happen when the sound is switched
    // off or the tab is hidden.
    now = context.current_time
    growl.gain.cancel_scheduled_values(now)
    growl.gain.set_target_at_time(0.2 * max(play.game.shake, 0.0), now, 0.012)
    growl.gain.set_target_at_time(0.0, now + 0.2, 0.03)
  }
}

// Three quick bites.
pub fn crunch() {
  context = @speaker?.context else return
  if not @is_on { return }
  for bite in 0..3 {
    start = context.current_time + 0.11 * F64(bite)
    tone = OscillatorNode(context, type: :square)
    volume = GainNode(context)
    tone.frequency.set_value_at_time(520.0 + 130.0 * F64(bite), start)
    tone.frequency.exponential_ramp_to_value_at_time(130.0, start + 0.07)
    volume.gain.set_value_at_time(0.08, start)
    volume.gain.exponential_ramp_to_value_at_time(0.001, start + 0.08)
    tone.connect(volume)
    volume.connect(context.destination)
    tone.start(start)
    tone.stop(start + 0.08)
  }
}
