// The keyboard's shortcuts.
import widgets/shortcuts { Command }
import ./aiming
import ./flip
import ./hint
import ./picture/point { Point }
import ./session

pub type Action = aim(direction: Point) | stop_aiming | drift | undo | restart | hint | flip

pub const commands: List<Command<Action>> = [
  Command { id: :aim(Point(-1.0, 0.0)), label: "Aim left", keys: "left" },
  Command { id: :aim(Point(1.0, 0.0)), label: "Aim right", keys: "right" },
  Command { id: :aim(Point(0.0, -1.0)), label: "Aim up", keys: "up" },
  Command { id: :aim(Point(0.0, 1.0)), label: "Aim down", keys: "down" },
  Command { id: :stop_aiming, label: "Stop aiming", keys: "escape" },
  Command { id: :drift, label: "Drift", keys: "d" },
  Command { id: :undo, label: "Undo", keys: "z" },
  Command { id: :restart, label: "Restart", keys: "r" },
  Command { id: :hint, label: "Hint", keys: "h" },
  Command { id: :flip, label: "Flip the view", keys: "f" },
]

var listener = shortcuts.Listener()

pub fn press(event: KeyEvent) {
  pressed = @listener.press(event, commands) else return
  match pressed {
    :aim(direction) => aiming.nudge(direction)
    :stop_aiming => session.aim_at(none)
    :drift => session.play(:drift)
    :undo => session.take_back()
    :restart => session.restart()
    :hint => hint.ask()
    :flip => if not event.repeat { flip.toggle() }
  }
}
