// The keyboard shortcuts.
import widgets/shortcuts { Command }
import ./exits
import ./planning
import ./playback

pub type Action = launch | undo | redo | leave_race

const at_the_bench: List<Command<Action>> = [
  Command { id: Action.launch, label: "Launch", keys: "l" },
  Command { id: Action.undo, label: "Undo", keys: "mod+z" },
  Command { id: Action.redo, label: "Redo", keys: "mod+shift+z" },
]

const in_a_race: List<Command<Action>> = [
  Command { id: Action.leave_race, label: "Leave a race", keys: "escape" },
]

pub const all = at_the_bench + in_a_race

var listener = shortcuts.Listener()

pub fn press(event: KeyEvent) {
  available = if playback.showing is none { at_the_bench } else { in_a_race }
  chosen = @listener.press(event, available) else return
  match chosen {
    :launch => exits.launch()
    :undo => planning.go_back()
    :redo => planning.go_forward()
    :leave_race => playback.close()
  }
}
