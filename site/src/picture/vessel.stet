// The ship's hull, which is drawn from her baseline amidships.
import ../rules/contact { Pose }
import ../rules/fleet { Ship }
import ../rules/hull { Fitting, Hull }
import ../rules/units { Length, in_meters }
import ./fittings
import ./pen { Pen, Point, curve, rectangle }
import ./topsides

const paints: List<Text> = [
  "#1f4f8a", "#20262e", "#1d6b5c", "#c8402f", "#27364f", "#e08a2b", "#5b2f4e",
]

// The deck amidships is this far above the water.
const freeboard = 1.7

pub fn draw(pen: Pen, ship: Ship, pose: Pose, struck: [Fitting], time: F64) {
  hull = ship.berth.hull

  // The rules tilt her by a shear, so the picture does too. At these angles it looks like a turn.
  pen.sheared((in_meters(pose.offset), in_meters(pose.lift)), in_meters(pose.slope), () => {
    fittings.draw(pen, ship.berth, pose, struck)
    pen.moved(
      (0.0, in_meters(hull.draft) + freeboard),
      1.0,
      () => topsides.draw(pen, ship.rig, in_meters(hull.length) / 2.0, paint_of(ship), time),
    )
    pen.inside(outline(hull), () => paint(pen, ship))
  })
}

fn paint_of(ship: Ship) -> Str { paints[(ship.number - 1) % paints.size] }

// The top of her side, which sweeps up toward the bow.
fn sheer(hull: Hull, x: F64) -> F64 {
  along = 2.0 * x / in_meters(hull.length)
  in_meters(hull.draft) + freeboard + along * along * if x > 0.0 { 1.4 } else { 0.35 }
}

fn sheer_line(hull: Hull, below: F64) -> List<Point> {
  List.filled_by(21, i => {
    x = in_meters(hull.length) * (0.52 - 1.04 * F64(i) / 20.0)
    (x, sheer(hull, x) - below)
  })
}

fn keel_point(hull: Hull, at: Length) -> Point { (in_meters(at), in_meters(hull.keel_rise(at))) }

fn outline(hull: Hull) -> List<Point> {
  (length, draft) = (in_meters(hull.length), in_meters(hull.draft))
  keel = [hull.heel(), -hull.flat_reach(), hull.flat_reach(), hull.forefoot()].map(
    at => keel_point(hull, at)
  )
  (heel, forefoot) = (keel[0], keel[3])
  stem =
    curve(forefoot, (0.47 * length, forefoot.1 + 0.9), (0.52 * length, sheer(hull, 0.52 * length)))
  transom = curve(
    (-0.52 * length, sheer(hull, -0.52 * length)),
    (-0.52 * length, draft + 0.5),
    (-0.49 * length, draft + 0.1),
  )
  counter = curve((-0.49 * length, draft + 0.1), (heel.0, draft), (heel.0, heel.1 + 0.9))
  keel + stem + sheer_line(hull, 0.0) + transom + counter
}

fn paint(pen: Pen, ship: Ship) {
  hull = ship.berth.hull
  (reach, draft) = (0.53 * in_meters(hull.length), in_meters(hull.draft))
  pen.box(-reach, 0, 2.0 * reach, 9.0, paint_of(ship))

  // The bottom paint ends a little above the line that she floats at.
  (aft, fore) =
    (draft + 0.2 + in_meters(hull.trim) * reach, draft + 0.2 - in_meters(hull.trim) * reach)
  pen.shape([(-reach, 0.0), (reach, 0.0), (reach, fore), (-reach, aft)], "#b5432f")
  pen.line([(-reach, aft), (reach, fore)], 0.2, "#f3ead6")
  pen.shade(rectangle(-reach, 0, reach, draft), draft, 0, ["#2a0d0a00", "#2a0d0a1a", "#2a0d0a80"])

  for seam in -6..=6 { pen.box(F64(seam) * 2.7 + 1.35, 0, 0.04, 9.0, "#00000020") }
  pen.line(sheer_line(hull, 0.0), 0.5, "#f3ead6")
  pen.line(sheer_line(hull, 0.55), 0.08, "#00000040")
  pen.write(ship.name.upper_ascii(), (0.84 * reach, draft + 1.3), 0.62, "#f8f2e2", align: :right)
  for port in 2..=5 {
    pen.disc((-2.2 * F64(port), draft + 1.0), 0.21, "#e9d9a8")
    pen.disc((-2.2 * F64(port), draft + 1.0), 0.14, "#16242f")
  }

  // This is the mark amidships that has to come down on the dock's own.
  pen.box(-0.08, 0, 0.16, draft + freeboard, "#f8f2e2")
}
