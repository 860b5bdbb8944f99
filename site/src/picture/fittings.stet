// The parts that hang below the keel. They're bright, so that they show through the water.
import ../rules/berth { Berth }
import ../rules/contact { Pose }
import ../rules/hull { Fitting }
import ../rules/units { in_meters }
import ./pen { Pen, Point, curve, rectangle }

const whole_color = "#ffd23e"
const crushed_color = "#ff6a3d"
const dark_metal = "#3a2a14"

pub fn draw(pen: Pen, berth: Berth, pose: Pose, struck: [Fitting]) {
  // Every fitting is drawn, and it's drawn crushed just if it has met a block.
  claim every it in berth.hull.fittings {
    if struck.has(it) { draw_crushed(fitting: it) called } else { draw_whole(fitting: it) called }
  }

  claim before draw_crushed(_, drawn) { struck.has(drawn) }
  claim before draw_whole(_, drawn) { not struck.has(drawn) }

  hull = berth.hull
  draw_propeller(pen, (in_meters(hull.heel()) - 0.4, in_meters(hull.keel_rise(hull.heel())) + 0.95))
  for fitting in hull.fittings {
    (half, drop) = (in_meters(fitting.kind.width) / 2.0, in_meters(fitting.kind.drop))
    pen.moved((in_meters(fitting.at), in_meters(hull.keel_rise(fitting.at))), 1.0, () => {
      if fitting.kind == :rudder { pen.box(0.2, 1.4, 0.25, 1.4, dark_metal) }
      if struck.has(fitting) {
        squeeze = deepest_squeeze(berth, fitting, pose).clamp(0.0, drop)
        draw_crushed(pen, fitting, half, squeeze - drop)
      } else {
        draw_whole(pen, fitting, half, -drop)
      }
    })
  }
}

fn deepest_squeeze(berth: Berth, fitting: Fitting, pose: Pose) -> F64 {
  parts = berth.blocks.filter_map(
    block => contact.fitting_contact(berth.hull, fitting, pose.offset, block)
  )
  in_meters(parts.map(part => part.squeeze(pose)).max() else 0)
}

fn draw_propeller(pen: Pen, hub: Point) {
  pen.box(hub.0, hub.1 - 0.09, 0.6, 0.18, dark_metal)
  for side in [-0.42, 0.42] { pen.oval((hub.0, hub.1 + side), 0.17, 0.42, "#c9934a") }
  pen.oval(hub, 0.24, 0.15, "#8f6228")
}

// `tip` is the height of its lowest edge, measured from the keel.
fn draw_whole(pen: Pen, fitting: Fitting, half: F64, tip: F64) {
  match fitting.kind {
    :rudder => {
      pen.shape([(-half, tip), (half, tip), (half - 0.1, 1.6), (-half + 0.35, 1.6)], whole_color)
      for y in [0.15, 0.85] {
        pen.box(-half + 0.3, y, 2.0 * half - 0.45, 0.06, "#00000038")
      }
    }
    :sonar_dome => {
      pen.shape(
        curve((-half, 0.1), (-half, tip), (0.0, tip)) + curve((0.0, tip), (half, tip), (half, 0.1)),
        whole_color,
      )
    }
    :echo_sounder => {
      pen.shape(rectangle(-half, tip, half, 0.1), whole_color)
      pen.box(-half + 0.2, tip, 2.0 * half - 0.4, 0.1, dark_metal)
    }
    :thruster => {
      pen.box(-0.2, tip + 0.2, 0.4, 0.1 - tip, whole_color)
      pen.oval((0.0, tip + 0.22), half, 0.22, whole_color)
      pen.box(-half, tip, 0.22, 0.5, whole_color)
    }
  }
}

// It folds up from below, and torn plates hang down on each side.
fn draw_crushed(pen: Pen, fitting: Fitting, half: F64, tip: F64) {
  torn: List<Point> = [
    (-half - 0.1, 0.1), (-half - 0.4, tip - 0.45), (-half + 0.15, tip - 0.1), (-0.2, tip - 0.25),
    (0.15, tip), (half - 0.1, tip - 0.15), (half + 0.35, tip - 0.5), (half + 0.1, 0.1),
  ]
  if fitting.kind != :rudder { return pen.shape(torn, crushed_color) }

  folds: List<Point> = [
    (half - 0.35, 0.5),
    (half + 0.1, 0.9),
    (half - 0.1, 1.6),
    (-half + 0.35, 1.6),
    (-half - 0.35, 0.95),
    (-half + 0.15, 0.55),
  ]
  pen.shape(torn + folds, crushed_color)
  pen.line([(-half - 0.3, 0.95), (0.0, 0.7), (half + 0.05, 0.9)], 0.07, dark_metal)
  pen.line([(-half + 0.15, 0.55), (-0.1, 0.25), (half - 0.35, 0.5)], 0.07, dark_metal)
}
