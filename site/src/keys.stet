// The keys that work anywhere on the page.
import widgets/shortcuts { Command }
import ./aiming
import ./game
import ./settings

pub type Action = pick_pier(Int) | hint | pause | mute

pub const commands: List<Command<Action>> = [
  Command { id: :pick_pier(0), label: "First pier", keys: "1" },
  Command { id: :pick_pier(1), label: "Second pier", keys: "2" },
  Command { id: :pick_pier(2), label: "Third pier", keys: "3" },
  Command { id: :pick_pier(3), label: "Fourth pier", keys: "4" },
  Command { id: :hint, label: "Practice hint", keys: "h" },
  Command { id: :pause, label: "Pause", keys: "p" },
  Command { id: :mute, label: "Mute", keys: "m" },
]

var listener = shortcuts.Listener()

pub fn press(event: KeyEvent) {
  chosen = @listener.press(event, commands) else return
  match chosen {
    :pick_pier(pier) => if game.current.harbor.party_on(pier) is not none {
      Window.focus("party-{pier}")
      aiming.nudge(pier, 0)
    }
    :hint => aiming.give_hint()
    :pause => game.pause()
    :mute => settings.toggle_muted()
  }
}

// A key that's pressed in a dialog never reaches the page, and only muting makes sense there.
pub fn press_in_dialog(event: KeyEvent) {
  if @listener.press(event, commands) == :mute { settings.toggle_muted() }
}
