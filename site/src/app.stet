// A game in which the player drains a dry dock, so that a drifting ship settles on her blocks.
import widgets/shortcuts
import widgets/tooltips
import ./clock
import ./commands
import ./controls
import ./game
import ./help { HelpDialog }
import ./panel { Panel }
import ./records { LogbookDialog }
import ./report { BlockTable }
import ./sound
import ./speaker { Speaker, WebAudio }
import ./stage { Stage }
import ./toolbar { Toolbar }

// Nothing is written in the logbook but the end of a docking.
claim never uses records.record except [game.finish]

// The time before a press or a dialog is played before that takes effect.
claim before clock.make(_) { clock.play_until called }

with Speaker = WebAudio {}

var listener = shortcuts.Listener()

fn press_key(event: KeyEvent) {
  if commands.popup is not none { return }
  if event.key == " " { return press_space(event) }
  if event.key is "f" | "F" and not (event.ctrl or event.alt or event.meta) {
    return controls.hold_by_key(:valve, event)
  }

  if @listener.press(event, commands.all) is some(chosen) and not event.repeat {
    commands.run(chosen)
  }
}

// Space works the pump wherever the focus is, and so mustn't also scroll or press a button. It's an
// ordinary key again once it's been let go and the verdict is in.
fn press_space(event: KeyEvent) {
  if game.revealed == 1.0 and not event.repeat { return }
  event.prevent_default()
  controls.hold_by_key(:pump, event)
}

// Some browsers press the focused button as Space comes up.
fn release_key(event: KeyEvent) {
  if controls.is_held_by(:key(event.code)) { event.prevent_default() }
  controls.release_key(event)
}

view Page() {
  <main
    class="dark"
    on.keydown={
      sound.wake()
      press_key(event)
    }
    on.keyup={release_key(event)}
    on.pointerdown={if not event.touch { sound.wake() }}
    on.pointerup={
      sound.wake()
      controls.release_pointer(event)
    }
    on.pointercancel={controls.release_pointer(event)}
  >
    <div class="screen">
      <Toolbar/>
      <Stage/>
      <Panel/>
    </div>
    if game.outcome is some(outcome) { <BlockTable survey={outcome}/> }
    if commands.popup == :help { <HelpDialog on.close={commands.close_popup()}/> }
    if commands.popup == :logbook {
      <LogbookDialog
        on.choose={
          commands.close_popup()
          game.bring_in(value)
        }
        on.close={commands.close_popup()}
      />
    }
    <tooltips.Tooltips/>
  </main>
}
