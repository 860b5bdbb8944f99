// What the toolbar and the shortcut keys do.
import widgets/shortcuts { Command }
import ./clock
import ./controls
import ./game
import ./sound

pub type Action = start_over | previous_ship | next_ship | logbook | sound | help
pub type Popup = logbook | help

pub const all: List<Command<Action>> = [
  Command { id: :start_over, label: "Start over", keys: "r" },
  Command { id: :next_ship, label: "Next ship", keys: "n" },
  Command { id: :previous_ship, label: "Previous ship", keys: "p" },
  Command { id: :logbook, label: "Logbook", keys: "l" },
  Command { id: :sound, label: "Sound on or off", keys: "m" },
  Command { id: :help, label: "How to play", keys: "?" },
]

pub var popup: Popup? = none

pub fn run(chosen: Action) {
  match chosen {
    :start_over => game.start_over()
    :previous_ship => if game.previous_ship is some(number) { game.bring_in(number) }
    :next_ship => if game.next_ship is some(number) { game.bring_in(number) }
    :logbook => open(:logbook)
    :sound => sound.toggle()
    :help => open(:help)
  }
}

// The docking stands still from the moment that a dialog opens until the moment that it closes.
fn show(wanted: Popup?) { clock.change_at(clock.now(), () => @popup = wanted) }

fn open(wanted: Popup) {
  // A dialog takes the keys, so the controls might never hear that one was let go.
  controls.release_all()
  show(wanted)
  sound.hush()
}

pub fn close_popup() { show(none) }
