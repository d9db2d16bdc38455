// The keyboard's commands, which also make the list on the help card.
import widgets/shortcuts { Command }
import ./controls
import ./game
import ./play/cursor { Key }

pub type Order = steer(Key) | pause

pub const commands: List<Command<Order>> = [
  Command { id: :steer(:act), label: "Tap, or let go", keys: "space" },
  Command { id: :steer(:left), label: "Choose someone older, or pull left", keys: "left" },
  Command { id: :steer(:right), label: "Choose someone younger, or pull right", keys: "right" },
  Command { id: :steer(:down), label: "Pull down", keys: "down" },
  Command { id: :steer(:up), label: "Ease up", keys: "up" },
  Command { id: :steer(:slide(-1)), label: "Slide the catapult or cheese left", keys: "a" },
  Command { id: :steer(:slide(1)), label: "Slide it right", keys: "d" },
  Command { id: :steer(:get_up), label: "Hook or load, even if out of rank", keys: "w" },
  Command { id: :steer(:get_down), label: "Get back on the rack", keys: "s" },
  Command { id: :steer(:climb_down), label: "Climb down a shelf", keys: "x" },
  Command { id: :pause, label: "Pause", keys: "p" },
]

var listener = shortcuts.Listener()

pub fn press(event: KeyEvent) {
  order = @listener.press(event, commands) else return
  if event.repeat and order is :steer(:act | :get_up | :climb_down) { return }
  match order {
    :steer(key) => controls.steer(key)
    :pause => game.pause()
  }
}
