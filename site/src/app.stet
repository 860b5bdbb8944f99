// A game in which the player drains a dry dock, so that a drifting ship settles on her blocks.
import ./game
import ./panel { Panel }
import ./pump
import ./report
import ./stage { Stage }

// Space works the pump wherever the focus is, and so mustn't also scroll or press a button. It's an
// ordinary key again once it's been let go and the verdict is in.
fn press_key(event: KeyEvent) {
  if event.key != " " { return }
  if game.revealed == 1.0 and not event.repeat { return }
  event.prevent_default()
  if not event.repeat { pump.hold(:key(" ")) }
}

view Page() {
  <main
    class="dark"
    on.keydown={press_key(event)}
    on.keyup={pump.release(:key(event.key))}
    on.pointerup={pump.release(:pointer(event.id))}
    on.pointercancel={pump.release(:pointer(event.id))}
  >
    <div class="screen">
      <header><h1>"Down on the Blocks"</h1></header>
      <Stage/>
      <Panel/>
    </div>
    if game.outcome is some(outcome) { <report.BlockTable survey={outcome}/> }
  </main>
}
