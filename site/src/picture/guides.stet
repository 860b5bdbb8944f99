// The marks that show where the ship has to come down.
import ../rules/berth { Berth }
import ../rules/hull { Fitting }
import ../rules/units { in_meters }
import ./basin { quay_height }
import ./camera { Camera }
import ./depiction { Depiction }
import ./pen { Pen, rectangle }

const gap_color = "#ffd23e"
const mark_color = "#f3ead6"

// These go behind the ship.
pub fn draw_in_dock(pen: Pen, camera: Camera, berth: Berth) {
  pen.line([(0.0, 0.0), (0.0, quay_height)], camera.pixels(1.5), "#ffffffaa", dash: 0.35)
  for fitting in berth.hull.fittings {
    (aft, fore) = gap_for(berth, fitting)
    pen.shade(rectangle(aft, 0, fore, 3.2), 3.2, 0, ["{gap_color}00", "{gap_color}66"])
  }
}

// These go in the ground, where the loads will be once the dock is dry.
pub fn draw_captions(pen: Pen, camera: Camera, berth: Berth) {
  size = camera.pixels(if camera.scale < 10.0 { 10.0 } else { 13.0 })
  pen.line([(0.0, -camera.pixels(4.0)), (0.0, -3.7 * size)], camera.pixels(1.5), mark_color)
  pen.write("the mark", (0.0, -4.4 * size), size, mark_color)
  for fitting in berth.hull.fittings {
    (aft, fore) = gap_for(berth, fitting)
    (top, bottom) = (-camera.pixels(4.0), -camera.pixels(9.0))
    pen.line(
      [(aft, top), (aft, bottom), (fore, bottom), (fore, top)],
      camera.pixels(1.5),
      gap_color,
    )

    // A name takes a line for each word, and stands aside from the mark's line. The rudder's also
    // leaves room for the name that may be between them.
    aside = size * if fitting.kind == :rudder { 8.1 } else { 2.7 }
    x = max(in_meters(fitting.at).abs(), aside).copysign(F64(fitting.at))
    for line, word in fitting.kind.label.words().list() {
      pen.write(word, (x, bottom - size * (0.9 + 1.1 * F64(line))), size, gap_color)
    }
  }
}

// A ring on the block that she first touched, which fades once she has stopped pivoting on it.
pub fn draw_pivot(pen: Pen, camera: Camera, drawn: Depiction) {
  touch = drawn.touch else return
  block = drawn.ship.berth.blocks[touch.block_index]
  fallen = in_meters(touch.surface.level - drawn.level)
  center = (in_meters(block.at), in_meters(block.top))
  pen.faded(2.0 - fallen, () => pen.ring(center, 0.9, camera.pixels(2.0), mark_color))
}

fn gap_for(berth: Berth, fitting: Fitting) -> (F64, F64) {
  (in_meters(fitting.aft_edge() - berth.leeway), in_meters(fitting.fore_edge() + berth.leeway))
}
