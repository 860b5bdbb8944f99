// A game in which the player drains a dry dock, so that a drifting ship settles on her blocks.
import ./panel { Panel }
import ./pump
import ./stage { Stage }

// Space works the pump wherever the focus is, and so mustn't also scroll or press a button.
fn press_key(event: KeyEvent) {
  if event.key != " " { return }
  event.prevent_default()
  if not event.repeat { pump.hold(:key(" ")) }
}

view Page() {
  <main
    class="dark"
    on.keydown={press_key(event)}
    on.keyup={pump.release(:key(event.key))}
    on.pointerup={pump.release(:pointer(event.id))}
    on.pointercancel={pump.release(:pointer(event.id))}
  >
    <div class="screen">
      <header><h1>"Down on the Blocks"</h1></header>
      <Stage/>
      <Panel/>
    </div>
  </main>
}
