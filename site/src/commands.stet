// What the toolbar and the shortcut keys do.
import widgets/shortcuts { Command }
import ./controls
import ./game
import ./sound

pub type Action = start_over | previous_ship | next_ship | logbook | sound | help
pub type Popup = logbook | help

pub const all: List<Command<Action>> = [
  Command { id: :start_over, label: "Start over", keys: "r" },
  Command { id: :next_ship, label: "Next ship", keys: "n" },
  Command { id: :previous_ship, label: "Previous ship", keys: "p" },
  Command { id: :logbook, label: "Logbook", keys: "l" },
  Command { id: :sound, label: "Sound on or off", keys: "m" },
  Command { id: :help, label: "How to play", keys: "?" },
]

pub var popup: Popup? = none

pub fn run(chosen: Action) {
  match chosen {
    :start_over => game.start_over()
    :previous_ship => if game.previous_ship is some(number) { game.bring_in(number) }
    :next_ship => if game.next_ship is some(number) { game.bring_in(number) }
    :logbook => open(:logbook)
    :sound => sound.toggle()
    :help => open(:help)
  }
}

// A dialog takes the keys, so the controls might never hear that one was let go.
fn open(wanted: Popup) {
  controls.release_all()
  game.play_until(game.now())
  game.light_lamp()
  sound.hush()
  @popup = wanted
}

pub fn close_popup() {
  game.play_until(game.now())
  @popup = none
}
