// The keys that work anywhere on the page.
import widgets/shortcuts { Command }

pub type Action = pick_pier(Int)

pub const commands: List<Command<Action>> = [
  Command { id: :pick_pier(0), label: "First pier", keys: "1" },
  Command { id: :pick_pier(1), label: "Second pier", keys: "2" },
  Command { id: :pick_pier(2), label: "Third pier", keys: "3" },
  Command { id: :pick_pier(3), label: "Fourth pier", keys: "4" },
]

var listener = shortcuts.Listener()

pub fn press(event: KeyEvent) {
  chosen = @listener.press(event, commands) else return
  match chosen {
    :pick_pier(pier) => Window.focus("party-{pier}")
  }
}
