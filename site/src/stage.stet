// The canvas that shows the dock. Holding it works the pump.
import browser
import ./game
import ./picture/pen { Pen }
import ./picture/scene
import ./pump

fn keep_drawing(canvas: HTMLCanvasElement) {
  loop {
    if Pen.on(canvas) is some(pen) {
      scene.draw(pen, game.current, game.pose, game.readings, game.scenery_time)
    }

    _ = await Window.next_frame()
  }
}

pub view Stage() {
  <div class="stage">
    <canvas
      id="scene"
      role="img"
      aria-label="The {game.current.ship.name} in the dock, seen from the side"
      on.pointerdown={pump.hold_by_pointer(event)}
      on.pointermove={}
      on.contextmenu.prevent={}
      on.mount={await keep_drawing(element)}
    ></canvas>
  </div>
}
