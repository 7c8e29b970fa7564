// The keyboard's shortcuts.
import widgets/shortcuts { Command }
import ./focus
import ./planner
import ./world { Speed }

type Action = put_away | undo | redo | set_speed(Speed)

pub table for_speed(speed: Speed) -> Str {
  :paused  => "p"
  :normal  => "1"
  :fast    => "2"
  :fastest => "3"
}

live commands: List<Command<Action>> = [
  Command { id: Action.put_away, label: "Put away", keys: "escape" },
  Command { id: Action.undo, label: "Undo", keys: "mod+z" },
  Command { id: Action.redo, label: "Redo", keys: "mod+shift+z" },
]
  + Speed.all.map(speed => Command {
    id: Action.set_speed(speed),
    label: speed.label,
    keys: for_speed(speed),
  })

var listener = shortcuts.Listener()

pub fn press(event: KeyEvent) {
  pressed = @listener.press(event, @commands) else return
  match pressed {
    :put_away => focus.select(:nothing)
    :undo => planner.undo_change()
    :redo => planner.redo_change()
    :set_speed(speed) => world.set_speed(speed)
  }
}
