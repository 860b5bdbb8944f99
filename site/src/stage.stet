// The two canvases, which show the dock and the docking sight. Holding either works the pump.
import browser
import ./controls
import ./game
import ./picture/colors
import ./picture/pen { Pen }
import ./picture/scene
import ./picture/sight
import ./rules/survey { Verdict }
import ./words

type Subject = dock | approach

pub view Stage() {
  <div class="stage">
    <Picture
      id="scene"
      subject={:dock}
      aria-label="The {game.current.ship.name} in the dock, seen from the side"
    />
  </div>
}

pub view Sight() {
  <figure class="sight">
    <div>
      <Picture
        id="sight"
        subject={:approach}
        aria-label="The ship's way down, over the places where she could land"
      />
    </div>
    <figcaption class="legend">
      for verdict in Verdict.all.reversed() {
        <span>
          <i style.background-color={colors.of_verdict(verdict)}></i>{words.legend(verdict)}
        </span>
      }
      <span>"┄ If you hold now"</span>
    </figcaption>
  </figure>
}

view Picture(subject: Subject, ...canvas) {
  <canvas
    ...
    role="img"
    on.pointerdown={controls.hold_by_pointer(:pump, event)}
    on.pointermove={}
    on.contextmenu.prevent={}
    on.mount={await keep_drawing(element, subject)}
  ></canvas>
}

fn keep_drawing(canvas: HTMLCanvasElement, subject: Subject) {
  loop {
    if Pen.on(canvas) is some(pen) { draw(pen, subject) }
    _ = await Window.next_frame()
  }
}

// The ship has to move, but the clouds, the gulls and the ripples don't.
fn scenery_time() -> F64 {
  if Window.matches_media("(prefers-reduced-motion: reduce)") { 0.0 } else { game.seconds_played }
}

fn draw(pen: Pen, subject: Subject) {
  match subject {
    :dock => {
      scene.draw(pen, game.drawn, game.readings, scenery_time())
      if game.outcome is some(outcome) {
        scene.draw_outcome(pen, game.drawn, outcome, game.revealed)
      }
    }
    :approach => sight.draw(pen, game.chart, game.drawn.spot(), game.wake, game.forecast)
  }
}
