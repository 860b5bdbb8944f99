// The sky, the town and the yard behind the dock.
import ./basin { quay_height }
import ./camera { Camera }
import ./pen { Pen, Point, rectangle, scatter }

// Each ship comes in at her own time of day.
pub table Sky | high: Str | middle: Str | low: Str  | hills: Str | town: Str | yard: Str {
  morning     | "#2f6494" | "#86b4cb"   | "#fbe2b4" | "#9db2b8"  | "#7d98a6" | "#55707f"
  noon        | "#1f66ad" | "#62a9d8"   | "#d6ecef" | "#93bcc4"  | "#7ba0b2" | "#4f7389"
  evening     | "#2b3566" | "#a86a8c"   | "#ffbf7d" | "#a87d8c"  | "#7d6080" | "#4f4364"
  hazy        | "#41566b" | "#8b9fae"   | "#dfe2dc" | "#a5b3b6"  | "#87989f" | "#5b6c76"
}

pub fn sky_for(ship_number: Int) -> Sky { Sky.all[(ship_number - 1) % Sky.all.size] }

pub fn draw(pen: Pen, camera: Camera, sky: Sky, time: F64) {
  pen.shade(rectangle(camera.left, 0, camera.right, camera.top), camera.top, quay_height, [
    sky.high,
    sky.middle,
    sky.low,
  ])
  for halo in [1.3, 1.9, 2.9, 4.4] {
    pen.disc((-19.5, 15.2), halo, if halo < 1.5 { "#fff8e0" } else { "#fff3d01f" })
  }

  for i in 0..6 { draw_cloud(pen, camera, i, time) }
  pen.shape(hills(camera), sky.hills)
  draw_town(pen, camera, sky)
  draw_crane(pen, (23.5, quay_height), sky.yard, time)
  for x in -3..=3 { draw_lamp(pen, F64(x) * 7.0 - 3.5, sky.yard) }
  for i in 0..4 { draw_gull(pen, i, time) }
}

fn draw_cloud(pen: Pen, camera: Camera, index: Int, time: F64) {
  span = 2.0 * camera.right + 24.0
  x = camera.left
    - 12.0
    + (span * F64(index) / 6.0 + time * (0.12 + 0.15 * scatter(index))).floor_mod(span)
  y = 15.5 + (camera.top - 17.5) * scatter(index + 21)
  size = 0.7 + 0.7 * scatter(index + 5)
  pen.moved((x, y), size, () => {
    pen.oval((0.0, 0.0), 5.0, 0.42, "#ffffff30")
    pen.oval((-0.9, 0.4), 2.9, 0.55, "#ffffff30")
    pen.oval((1.9, -0.35), 3.6, 0.28, "#ffffff24")
  })
}

// They slope down to the sea, which is astern of the dock.
fn hills(camera: Camera) -> List<Point> {
  ridge = List.filled_by(61, i => {
    x = camera.left + 2.0 * camera.right * F64(i) / 60.0
    height = 3.6 + 1.1 * (x * 0.13 + 1.0).sin() + 0.45 * (x * 0.37).sin()
    (x, basin.sea_level + height * ((x + 40.0) / 30.0).clamp(0.0, 1.25))
  })

  ridge + [(camera.right, 0.0), (camera.left, 0.0)]
}

fn draw_town(pen: Pen, camera: Camera, sky: Sky) {
  for i in 0..((camera.right + 26.0) / 2.6).to_int_clamped(0, 80) + 1 {
    (left, eaves) = (-25.0 + 2.6 * F64(i), quay_height + 0.9 + 1.7 * scatter(i + 70))
    pen.shape(
      [
        (left, 0.0),
        (left, eaves),
        (left + 1.3, eaves + 0.8),
        (left + 2.65, eaves),
        (left + 2.65, 0.0),
      ],
      sky.town,
    )
    if i % 3 == 1 { pen.box(left + 0.3, eaves, 0.35, 1.0, sky.town) }
    for column in 0..2 {
      if scatter(i * 2 + column) < 0.6 {
        pen.box(left + 0.65 + F64(column), eaves - 0.65, 0.3, 0.42, "#ffeeb877")
      }
    }
  }
}

fn draw_crane(pen: Pen, foot: Point, color: Str, time: F64) {
  pen.moved(foot, 1.0, () => {
    pen.line([(-1.5, 0.0), (-0.7, 4.2), (0.7, 4.2), (1.5, 0.0)], 0.24, color)
    pen.line([(-1.45, 0.2), (1.1, 2.1), (-1.1, 2.1), (1.45, 0.2)], 0.1, color)
    pen.line([(-1.1, 2.1), (0.7, 4.2), (-0.7, 4.2), (1.1, 2.1)], 0.1, color)
    pen.box(-1.2, 4.2, 3.2, 1.5, color)
    pen.box(-0.95, 4.85, 0.7, 0.55, "#ffeeb8aa")
    pen.line([(-1.0, 4.6), (-7.5, 9.2), (-0.5, 5.6)], 0.16, color)
    pen.line([(0.0, 5.6), (0.7, 7.6), (1.7, 5.6)], 0.14, color)
    pen.line([(0.7, 7.6), (-7.5, 9.2)], 0.05, color)

    hook = (-7.5 + 0.12 * (time * 0.9).sin(), 6.6)
    pen.line([(-7.5, 9.2), hook], 0.05, color)
    pen.oval(hook, 0.16, 0.26, color)
  })
}

fn draw_lamp(pen: Pen, x: F64, color: Str) {
  pen.line([(x, quay_height), (x, quay_height + 2.3), (x + 0.45, quay_height + 2.45)], 0.08, color)
  pen.disc((x + 0.5, quay_height + 2.32), 0.13, "#fff3c8")
  pen.box(x + 3.3, quay_height, 0.34, 0.36, color)
  pen.oval((x + 3.47, quay_height + 0.4), 0.28, 0.12, color)
}

fn draw_gull(pen: Pen, index: Int, time: F64) {
  phase = time * (0.1 + 0.02 * F64(index)) + 1.9 * F64(index)
  flap = 0.2 * (time * 5.0 + 2.0 * F64(index)).sin()
  pen.moved((26.0 * phase.sin(), 18.0 + 2.0 * (phase * 2.3).cos()), 1.0, () => {
    pen.line(
      [
        (-0.55, flap),
        (-0.25, 0.17 + flap / 2.0),
        (0.0, 0.0),
        (0.25, 0.17 + flap / 2.0),
        (0.55, flap),
      ],
      0.07,
      "#ffffffdd",
    )
  })
}
