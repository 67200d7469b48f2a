// The whole game can be played from the keyboard.
import widgets/shortcuts { Command, Listener }
import ./play
import ./pointer
import ./rules/aim { full_strength, heading_of }
import ./rules/lagoon { middle }

const first_strength = 7

pub type Order =
  | turn(degrees: Int)
  | strengthen(steps: Int)
  | launch
  | next_penguin
  | cancel
  | undo
  | restart

pub const commands: List<Command<Order>> = [
  Command { id: :turn(-5), label: "Aim left", keys: "left" },
  Command { id: :turn(5), label: "Aim right", keys: "right" },
  Command { id: :turn(-1), label: "A little left", keys: "shift+left" },
  Command { id: :turn(1), label: "A little right", keys: "shift+right" },
  Command { id: :strengthen(1), label: "Harder", keys: "up" },
  Command { id: :strengthen(-1), label: "Softer", keys: "down" },
  Command { id: :launch, label: "Launch", keys: "space" },
  Command { id: :next_penguin, label: "Next penguin", keys: "n" },
  Command { id: :cancel, label: "Stop aiming", keys: "escape" },
  Command { id: :undo, label: "Undo", keys: "z" },
  Command { id: :restart, label: "Restart", keys: "r" },
]

var listener = Listener()

pub fn press(event: KeyEvent) {
  // Otherwise a Space that's held would go on to press whichever button gets the focus next.
  if event.key == " " and event.repeat { event.prevent_default() }

  // With nothing to launch, Space is left to press whichever button has the focus.
  available = commands.filter(command => command.id != :launch or play.aim is not none)
  order = @listener.press(event, available) else return

  // A key takes over from a drag, which then launches nothing when it ends.
  pointer.end_drag()
  match order {
    :turn(degrees) => adjust_aim(degrees, 0)
    :strengthen(steps) => adjust_aim(0, steps)
    :launch => play.launch()
    :next_penguin => play.choose((play.chosen + 1) % play.game.penguins.size)
    :cancel => play.drop_aim()
    :undo => play.take_back()
    :restart => play.restart()
  }

  // Otherwise a second Space would press the button that was clicked last, such as Restart.
  if not play.is_won { Window.focus("lagoon") }
}

// The first press only brings up an aim, toward the middle of the lagoon.
fn adjust_aim(degrees: Int, steps: Int) {
  if play.aim is some(aim) {
    play.take_aim(
      (aim.heading + degrees).floor_mod(360),
      (aim.strength + steps).clamp(1, full_strength),
    )
  } else {
    play.take_aim(heading_of(middle - play.game.point_of(play.chosen)), first_strength)
  }
}
