// The marks that show where the ship has to come down.
import ../rules/berth { Berth }
import ../rules/units { in_meters }
import ./basin { quay_height }
import ./camera { Camera }
import ./pen { Pen, rectangle }

const gap_color = "#ffd23e"

// These go behind the ship.
pub fn draw_in_dock(pen: Pen, camera: Camera, berth: Berth) {
  pen.line([(0.0, 0.0), (0.0, quay_height)], camera.pixels(1.5), "#ffffffaa", dash: 0.35)
  for fitting in berth.hull.fittings {
    (aft, fore) =
      (in_meters(fitting.aft_edge() - berth.leeway), in_meters(fitting.fore_edge() + berth.leeway))
    pen.shade(rectangle(aft, 0, fore, 3.2), 3.2, 0, ["{gap_color}00", "{gap_color}66"])
  }
}

// These go in the ground, where the loads will be once the dock is dry.
pub fn draw_captions(pen: Pen, camera: Camera, berth: Berth) {
  caption(pen, camera, 0.0, 0.0, "the mark", "#f3ead6", drop: 38.0)
  for fitting in berth.hull.fittings {
    half_gap = in_meters(fitting.kind.width / 2 + berth.leeway)
    caption(pen, camera, in_meters(fitting.at), half_gap, fitting.kind.label, gap_color)
  }
}

// A bracket under a stretch of the floor, with a line `drop` pixels down to its name.
fn caption(
  pen: Pen,
  camera: Camera,
  x: F64,
  half_width: F64,
  name: Str,
  color: Str,
  drop: F64 = 16.0,
) {
  (top, bottom) = (-camera.pixels(4.0), -camera.pixels(10.0))
  pen.line(
    [
      (x - half_width, top),
      (x - half_width, bottom),
      (x + half_width, bottom),
      (x + half_width, top),
    ],
    camera.pixels(1.5),
    color,
  )
  pen.line([(x, bottom), (x, -camera.pixels(drop))], camera.pixels(1.5), color)
  pen.write(
    name,
    (x, -camera.pixels(drop + 9.0)),
    camera.pixels(if camera.scale < 10.0 { 10.0 } else { 13.0 }),
    color,
  )
}
