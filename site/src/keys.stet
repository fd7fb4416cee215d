// The keyboard's shortcuts.
import widgets/shortcuts { Command }
import ./bench
import ./editor_keys
import ./options
import ./play
import ./rules/buzzer { Rhythm }
import ./rules/grooming { Tool }
import ./screens

pub type Shortcut =
  | rhythm(Rhythm)
  | buzzer
  | flip
  | next_tortoise
  | tool(Tool)
  | undo
  | start_over
  | see_through
  | slow_motion

pub const commands: List<Command<Shortcut>> = [
  Command { id: :rhythm(:slow), label: "Slow rhythm", keys: "1" },
  Command { id: :rhythm(:brisk), label: "Brisk rhythm", keys: "2" },
  Command { id: :rhythm(:frantic), label: "Frantic rhythm", keys: "3" },
  Command { id: :buzzer, label: "Buzzer on or off", keys: "b" },
  Command { id: :flip, label: "Flip, or set down", keys: "f" },
  Command { id: :next_tortoise, label: "Next tortoise", keys: "n" },
  Command { id: :tool(:comb), label: "Comb", keys: "c" },
  Command { id: :tool(:trim), label: "Trim", keys: "t" },
  Command { id: :undo, label: "Undo", keys: "mod+z" },
  Command { id: :start_over, label: "Start over", keys: "r" },
  Command { id: :see_through, label: "See-through shells", keys: "x" },
  Command { id: :slow_motion, label: "Slow motion", keys: "s" },
]

var listener = shortcuts.Listener()

// Most of these toggle something, so a key that's held down counts once.
pub fn press(event: KeyEvent) {
  if screens.screen is :editor { return editor_keys.press(event) }
  if not screens.is_playing { return }
  shortcut = @listener.press(event, commands) else return
  if event.repeat { return }
  match shortcut {
    :rhythm(rhythm) => play.press_rhythm(rhythm)
    :buzzer => play.toggle_buzzer()
    :flip => play.flip(play.chosen)
    :next_tortoise => play.choose((play.chosen + 1) % play.game.looks.size)
    :tool(tool) => bench.pick_up(tool)
    :undo => bench.take_back()
    :start_over => play.start_over()
    :see_through => options.toggle_see_through()
    :slow_motion => options.toggle_slow_motion()
  }
}
