// The whole editor can be worked from the keyboard.
import widgets/shortcuts { Command, Listener }
import ../viewport
import ./dragging
import ./editor { size_step }

pub type Order =
  | nudge(right: Int, down: Int)
  | next_piece
  | resize(wider: Int, higher: Int)
  | remove
  | undo
  | try_it

pub const commands: List<Command<Order>> = [
  Command { id: :nudge(-10, 0), label: "Move left", keys: "left" },
  Command { id: :nudge(10, 0), label: "Move right", keys: "right" },
  Command { id: :nudge(0, -10), label: "Move up", keys: "up" },
  Command { id: :nudge(0, 10), label: "Move down", keys: "down" },
  Command { id: :nudge(-1, 0), label: "A little left", keys: "shift+left" },
  Command { id: :nudge(1, 0), label: "A little right", keys: "shift+right" },
  Command { id: :nudge(0, -1), label: "A little up", keys: "shift+up" },
  Command { id: :nudge(0, 1), label: "A little down", keys: "shift+down" },
  Command { id: :next_piece, label: "Next piece", keys: "n" },
  Command { id: :remove, label: "Remove", keys: "delete" },
  Command { id: :resize(size_step, 0), label: "Wider", keys: "w" },
  Command { id: :resize(-size_step, 0), label: "Narrower", keys: "shift+w" },
  Command { id: :resize(0, size_step), label: "Higher", keys: "h" },
  Command { id: :resize(0, -size_step), label: "Lower", keys: "shift+h" },
  Command { id: :undo, label: "Undo", keys: "z" },
  Command { id: :undo, label: "Undo", keys: "mod+z" },
  Command { id: :try_it, label: "Try it", keys: "t" },
]

var listener = Listener()

pub fn press(event: KeyEvent) {
  // A key takes over from a drag, which then moves nothing.
  if event.key == "Escape" { dragging.cancel() }
  order = @listener.press(event, commands) else return
  dragging.cancel()
  match order {
    // When the lagoon is turned, east is down the screen.
    :nudge(right, down) if viewport.is_turned => editor.make(:move(editor.chosen, down, -right))
    :nudge(right, down) => editor.make(:move(editor.chosen, right, down))
    :next_piece => {
      pieces = editor.plan.pieces()
      index = pieces.find(editor.chosen) else panic("the chosen piece is in the plan")
      editor.choose(pieces[(index + 1) % pieces.size])
    }
    :resize(wider, higher) => if editor.chosen is :floe(floe) {
      editor.make(:resize(floe, wider, higher))
    }
    :remove => editor.make(:remove(editor.chosen))
    :undo => editor.take_back()
    :try_it => editor.try_it()
  }
}
