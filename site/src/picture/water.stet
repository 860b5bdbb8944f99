// The water in the dock. Most of it is behind the ship, and a thin veil of it is in front.
import ../rules/docking { surface_of }
import ../rules/units { from_meters, in_meters }
import ./basin { half_length, sea_level }
import ./depiction { Depiction }
import ./pen { Pen, Point, curve, scatter }

pub fn draw_behind(pen: Pen, drawn: Depiction, time: F64) {
  if drawn.is_dry() { return draw_puddles(pen) }

  body = down_to_floor(surface_points(drawn, time))
  pen.shade(body, drawn.depth(), -0.01, ["#1f9db8b8", "#0d5f88c8", "#0a3558d8"])
  pen.inside(body, () => draw_specks(pen, drawn, time))
}

pub fn draw_in_front(pen: Pen, drawn: Depiction, time: F64) {
  if drawn.is_dry() { return }

  surface = surface_points(drawn, time)
  pen.shade(down_to_floor(surface), drawn.depth(), -0.01, ["#1f8fb845", "#0a477055"])
  pen.line(surface.map(((x, y)) => (x, y - 0.22)), 0.4, "#bdf3f524")
  pen.line(surface, 0.1, "#e4fbfbd9")
  if drawn.is_filling { draw_inflow(pen, surface[6].1, time) }
}

// The sea pours in through the top of the gate, and foams where it meets the surface.
fn draw_inflow(pen: Pen, surface: F64, time: F64) {
  mouth = (-half_length, sea_level + 0.2)
  splash = (-half_length + 3.0, surface)
  fall = curve(mouth, (splash.0 - 0.3, mouth.1), splash)
  pen.line(fall, 0.9, "#d3f4f7")
  for i in 0..12 {
    age = (time * 1.4 + scatter(i)).floor_mod(1.0)
    pen.oval(fall[(10.0 * age).to_int_clamped(0, 10)], 0.12, 0.3, "#7cc9d6")
    pen.disc(
      (splash.0 + age * (5.0 * scatter(i + 12) - 2.0), surface + 3.6 * age * (1.0 - age)),
      0.6 * (1.0 - age),
      "#ffffff",
    )
  }
}

fn down_to_floor(surface: List<Point>) -> List<Point> {
  surface + [(half_length + 3.0, 0.0), (-half_length, 0.0)]
}

fn surface_points(drawn: Depiction, time: F64) -> List<Point> {
  plane = surface_of(drawn.water, drawn.level)
  ripple = 0.05 * min(drawn.depth(), 1.0)
  List.filled_by(115, i => {
    x = -half_length + 0.5 * F64(i)
    ripples = (x * 1.1 - time * 2.2).sin() + 0.7 * (x * 2.3 + time * 3.1).sin()
    (x, in_meters(plane.height(from_meters(x))) + ripple * ripples)
  })
}

// Specks show that the whole body of water moves, most in the middle and not at all at the walls.
fn draw_specks(pen: Pen, drawn: Depiction, time: F64) {
  for i in 0..70 {
    home = half_length * (2.0 * scatter(i + 40) - 1.0)
    share = 1.0 - (home / half_length).powi(2)
    y = drawn.depth() * scatter(i + 140) + 0.1 * (time + F64(i)).sin()
    streak = 0.07 + 0.1 * drawn.water.speed.abs() * share
    pen.oval((home + drawn.water.shift * share, y), streak, 0.05, "#d8fbff55")
  }
}

fn draw_puddles(pen: Pen) {
  for i in 0..9 {
    pen.oval(
      (-24.0 + 6.0 * F64(i) + 2.0 * scatter(i), 0.0),
      0.6 + 1.4 * scatter(i + 9),
      0.12,
      "#7cc9d6aa",
    )
  }
}
