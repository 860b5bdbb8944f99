// What stands on a ship's deck, which is only for show. Heights here are from the deck amidships.
import ../rules/fleet { Rig }
import ./pen { Pen, Point, rectangle }

const white = "#f5efe0"
const shadow = "#d5ccb8"
const glass = "#24404f"
const spar = "#3b3430"
const buff = "#e2a63c"
const orange = "#f0722e"

// `half` is half of the ship's length.
pub fn draw(pen: Pen, rig: Rig, half: F64, paint: Str, time: F64) {
  masthead = match rig {
    :trawler => draw_trawler(pen, half, paint)
    :tug => draw_tug(pen, half, paint)
    :ferry => draw_ferry(pen, half, paint)
    :lightship => draw_lightship(pen, half, paint)
    :coaster => draw_coaster(pen, half, paint)
    :survey_ship => draw_survey_ship(pen, half, paint)
  }

  draw_pennant(pen, masthead, time)
}

// Each of these returns the top of the tallest mast.
fn draw_trawler(pen: Pen, half: F64, paint: Str) -> Point {
  masthead = (0.55 * half, 7.4)
  stays(pen, [(-0.85 * half, 4.2), masthead, (1.02 * half, 1.4)])
  mast(pen, masthead)
  pen.line([(masthead.0, 1.6), (0.1 * half, 4.6)], 0.13, spar)
  pen.line([(-0.93 * half, 0.0), (-0.85 * half, 4.2), (-0.72 * half, 0.0)], 0.3, orange)
  pen.disc((-0.6 * half, 0.7), 0.95, "#3d6e5e")
  pen.disc((-0.6 * half, 0.7), 0.3, spar)
  funnel(pen, -5.6, 4.4, paint)
  cabin(pen, -7.0, 0.8, 0.0)
  bridge(pen, -3.6, 0.6, 1.9)
  for i in 0..3 {
    pen.box(2.4 + 1.25 * F64(i), 0, 1.1, 0.8, if i == 1 { orange } else { "#4d93c4" })
  }

  masthead
}

fn draw_tug(pen: Pen, half: F64, paint: Str) -> Point {
  masthead = (3.0, 7.8)
  stays(pen, [(-2.0, 5.2), masthead, (1.02 * half, 1.4)])
  mast(pen, masthead)
  funnel(pen, -1.6, 5.3, paint)
  cabin(pen, -4.0, 7.0, 0.0)
  bridge(pen, 1.4, 6.0, 1.9)
  pen.disc((-6.0, 0.7), 0.9, spar)
  pen.disc((-6.0, 0.7), 0.55, buff)
  pen.line(
    [(-0.75 * half, 0.0), (-0.73 * half, 1.3), (-0.66 * half, 1.3), (-0.64 * half, 0.0)],
    0.2,
    spar,
  )
  masthead
}

fn draw_ferry(pen: Pen, half: F64, paint: Str) -> Point {
  masthead = (0.36 * half, 7.9)
  stays(pen, [(-half, 0.4), masthead, (1.02 * half, 1.4)])
  mast(pen, masthead)
  funnel(pen, -0.22 * half, 6.0, paint)
  cabin(pen, -0.82 * half, 0.62 * half, 0.0)
  cabin(pen, -0.6 * half, 0.2 * half, 1.9)
  bridge(pen, 0.2 * half, 0.5 * half, 1.9)
  for x in [-0.5 * half, 0.02 * half] { lifeboat(pen, (x, 4.0)) }
  masthead
}

fn draw_lightship(pen: Pen, half: F64, paint: Str) -> Point {
  masthead = (-0.7 * half, 6.0)
  stays(pen, [(-half, 0.4), masthead, (1.0, 6.6), (1.02 * half, 1.4)])
  mast(pen, masthead)
  pen.shape([(0.0, 0.0), (2.0, 0.0), (1.6, 5.0), (0.4, 5.0)], paint)
  pen.box(0.25, 3.0, 1.5, 0.8, white)
  pen.disc((1.0, 5.8), 1.7, "#fff3b033")
  pen.box(0.3, 5.1, 1.4, 1.3, "#ffe98a")
  pen.box(-0.3, 4.9, 2.6, 0.25, spar)
  pen.shape([(0.0, 6.4), (1.0, 7.2), (2.0, 6.4)], spar)
  cabin(pen, -7.5, 5.5, 0.0)
  lifeboat(pen, (-4.5, 2.1))
  masthead
}

fn draw_coaster(pen: Pen, half: F64, paint: Str) -> Point {
  masthead = (0.74 * half, 7.2)
  stays(pen, [(-0.62 * half, 4.2), masthead, (1.02 * half, 1.4)])
  mast(pen, masthead)
  funnel(pen, -0.84 * half, 5.0, paint)
  cabin(pen, -0.94 * half, -0.5 * half, 0.0)
  bridge(pen, -0.76 * half, -0.52 * half, 1.9)
  cargo: List<Str> = ["#c8402f", "#4d93c4", buff, "#3d8a6e"]
  for i in 0..7 {
    (left, bottom) = (-0.44 * half + 4.6 * F64(i % 4) + 2.2 * F64(i / 4), 1.6 * F64(i / 4))
    pen.box(left, bottom, 4.45, 1.55, cargo[(i + i / 4 * 2) % 4])
    for rib in 1..9 {
      pen.box(left + 0.49 * F64(rib), bottom + 0.15, 0.07, 1.25, "#00000026")
    }
  }

  masthead
}

fn draw_survey_ship(pen: Pen, half: F64, paint: Str) -> Point {
  masthead = (5.0, 7.8)
  stays(pen, [masthead, (1.02 * half, 1.4)])
  mast(pen, masthead)
  pen.line([(-0.82 * half, 0.0), (-half, 4.0), (-0.92 * half, 0.0)], 0.28, buff)
  pen.oval((-0.6 * half, 0.9), 1.8, 0.65, "#ffd23e")
  pen.box(-0.6 * half - 0.3, 1.3, 0.9, 0.6, "#ffd23e")
  funnel(pen, -3.6, 4.6, paint)
  pen.box(0.1, 1.9, 0.3, 2.0, spar)
  pen.disc((0.25, 4.3), 0.95, white)
  cabin(pen, -6.0, 9.5, 0.0)
  bridge(pen, 2.4, 8.4, 1.9)
  masthead
}

fn cabin(pen: Pen, aft: F64, fore: F64, floor: F64) {
  pen.shape(rectangle(aft, floor - 0.05, fore, floor + 1.9), white)
  pen.box(aft, floor + 1.6, fore - aft, 0.3, shadow)
  pen.box(aft - 0.25, floor + 1.8, fore - aft + 0.5, 0.14, spar)
  count = ((fore - aft) / 1.3).to_int_clamped(1, 40)
  for i in 0..count {
    pen.box(aft + (fore - aft) * (F64(i) + 0.5) / F64(count) - 0.28, floor + 0.8, 0.56, 0.55, glass)
  }
}

fn bridge(pen: Pen, aft: F64, fore: F64, floor: F64) {
  pen.shape([(aft, floor), (fore, floor), (fore + 0.45, floor + 2.0), (aft, floor + 2.0)], white)
  pen.shape(
    [
      (aft + 0.5, floor + 0.9),
      (fore + 0.2, floor + 0.9),
      (fore + 0.38, floor + 1.7),
      (aft + 0.5, floor + 1.7),
    ],
    glass,
  )
  for i in 1..4 {
    pen.box(aft + 0.4 + (fore - aft) * F64(i) / 4.0, floor + 0.85, 0.12, 0.9, white)
  }

  pen.box(aft - 0.2, floor + 1.95, fore - aft + 0.95, 0.2, orange)
}

fn funnel(pen: Pen, x: F64, top: F64, paint: Str) {
  pen.shape([(x - 0.8, 0.0), (x + 1.2, 0.0), (x + 0.65, top), (x - 1.0, top)], buff)
  pen.box(x - 0.97, top - 1.2, 1.72, 0.5, paint)
  pen.box(x - 1.05, top - 0.3, 1.75, 0.35, spar)
}

fn lifeboat(pen: Pen, at: Point) {
  pen.moved(at, 1.0, () => pen.shape([(-1.5, 0.7), (-1.1, -0.1), (1.0, -0.1), (1.6, 0.7)], orange))
}

fn mast(pen: Pen, top: Point) {
  pen.line([(top.0, 0.0), top], 0.18, spar)
  pen.line([(top.0 - 0.7, top.1 - 1.5), (top.0 + 0.7, top.1 - 1.5)], 0.1, spar)
}

fn stays(pen: Pen, points: [Point]) { pen.line(points, 0.04, "#3b3430aa") }

fn draw_pennant(pen: Pen, masthead: Point, time: F64) {
  (near, far) = (0.1 * (time * 6.0).sin(), 0.18 * (time * 6.0 - 1.5).sin())
  pen.moved(
    masthead,
    1.0,
    () => pen.shape(
      [(0.0, 0.0), (0.8, near - 0.1), (1.6, far - 0.3), (0.8, near - 0.5), (0.0, -0.6)],
      "#e5432f",
    ),
  )
}
