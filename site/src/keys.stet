// The keyboard's shortcuts.
import widgets/shortcuts { Command }
import ./clock
import ./focus
import ./playback

pub type Action = play | send_winter | next_year | previous_year | let_go

pub const commands: List<Command<Action>> = [
  Command { id: Action.play, label: "Play or pause", keys: "p" },
  Command { id: Action.send_winter, label: "Make the next winter harsh", keys: "w" },
  Command { id: Action.next_year, label: "Go on a year", keys: "right" },
  Command { id: Action.previous_year, label: "Go back a year", keys: "left" },
  Command { id: Action.let_go, label: "Stop following a notch", keys: "escape" },
]

var listener = shortcuts.Listener()

pub fn press(event: KeyEvent) {
  chosen = @listener.press(event, commands) else return
  match chosen {
    :play => playback.play_or_pause()
    :send_winter => playback.send_winter()
    :next_year => clock.next_year()
    :previous_year => clock.previous_year()
    :let_go => focus.dismiss()
  }
}
