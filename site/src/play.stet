// The game in progress, and the things that a player can do to it.
import ./rules/buzzer { Buzzer }
import ./rules/cast { everyone }
import ./rules/game { Game }

// A hidden tab gets no frames, and the table waits for it.
const longest_frame_seconds = 0.25

pub var game = Game { ..Game(everyone()), buzzer: Buzzer { is_on: true } }

task run_table {
  var last_frame = await Window.next_frame()
  loop {
    now = await Window.next_frame()
    @game.advance(min((now - last_frame) / 1000.0, longest_frame_seconds))
    last_frame = now
  }
}
