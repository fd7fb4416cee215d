// The keyboard's shortcuts while a course is being laid out.
import widgets/shortcuts { Command }
import ./editor
import ./rules/edits { Measure }

pub type Shortcut = next_piece | step(Measure, Int) | remove | undo

// These are live values, since the prover can't check the arrows' names in a constant.
pub live commands: List<Command<Shortcut>> = [
  Command { id: :next_piece, label: "Next piece", keys: "n" },
  Command { id: :step(:x, -1), label: "Move left", keys: "left" },
  Command { id: :step(:x, 1), label: "Move right", keys: "right" },
  Command { id: :step(:y, -1), label: "Move up", keys: "up" },
  Command { id: :step(:y, 1), label: "Move down", keys: "down" },
  Command { id: :step(:facing, -1), label: "Turn left", keys: "q" },
  Command { id: :step(:facing, 1), label: "Turn right", keys: "e" },
  Command { id: :step(:radius, -1), label: "Smaller pot", keys: "s" },
  Command { id: :step(:radius, 1), label: "Larger pot", keys: "l" },
  Command { id: :remove, label: "Remove", keys: "delete" },
  Command { id: :undo, label: "Undo", keys: "mod+z" },
]

// The help sheet leaves out the rest.
live all_commands: List<Command<Shortcut>> = @commands + [
  Command { id: :step(:x, -10), label: "Move far left", keys: "shift+left" },
  Command { id: :step(:x, 10), label: "Move far right", keys: "shift+right" },
  Command { id: :step(:y, -10), label: "Move far up", keys: "shift+up" },
  Command { id: :step(:y, 10), label: "Move far down", keys: "shift+down" },
  Command { id: :remove, label: "Remove", keys: "backspace" },
]

var listener = shortcuts.Listener()

// Only a step repeats while its key is held down.
pub fn press(event: KeyEvent) {
  shortcut = @listener.press(event, @all_commands) else return
  if event.repeat and shortcut is not :step(_, _) { return }
  match shortcut {
    :next_piece => editor.choose_next()
    :step(measure, count) => editor.nudge(measure, count)
    :remove => editor.remove()
    :undo => editor.take_back()
  }
}
