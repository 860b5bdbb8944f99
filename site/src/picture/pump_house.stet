// The pump on the pier, which lifts water from the foot of the gate and pours it into the sea.
import ./basin { half_length, pier_edge, quay_height, sea_level }
import ./camera { Camera }
import ./depiction { Depiction }
import ./pen { Pen, Point, curve, rectangle, scatter }

const pipe: List<Point> = [
  (-half_length + 0.3, 0.6),
  (-half_length - 3.0, 0.6),
  (-half_length - 3.0, quay_height + 0.7),
  (pier_edge - 0.3, quay_height + 0.7),
]

pub fn draw(pen: Pen, camera: Camera, drawn: Depiction, time: F64) {
  pen.shade(rectangle(min(camera.left, pier_edge), -0.2, pier_edge, sea_level), sea_level, 0, [
    "#2590ab",
    "#115a80",
    basin.ground_color,
  ])
  pen.line(pipe, 1.0, "#5b6f86")
  pen.line(pipe, 0.66, "#0c141c")
  if drawn.flow > 0.0 {
    pen.faded(drawn.flow, () => {
      draw_intake(pen, drawn.depth(), time)
      draw_outfall(pen, time)
    })
  }

  draw_building(pen, drawn.flow)
}

fn draw_building(pen: Pen, flow: F64) {
  pen.moved((pier_edge + 0.5, quay_height), 1.0, () => {
    pen.shape([(2.5, 0.0), (3.4, 0.0), (3.25, 6.0), (2.65, 6.0)], "#7c3a2b")
    pen.box(2.5, 5.7, 0.9, 0.3, "#4d251c")
    pen.box(0, 0, 3.5, 2.9, "#a04b35")
    pen.shape([(-0.3, 2.9), (1.75, 4.2), (3.8, 2.9)], "#2f3a47")
    light = if flow > 0.0 { "#ffd56b" } else { "#39485a" }
    for x in [0.5, 1.45, 2.4] {
      pen.box(x, 0.8, 0.6, 1.1, light)
      pen.disc((x + 0.3, 1.9), 0.3, light)
    }
  })
}

// Streaks run along the floor to the intake, and on up the pipe.
fn draw_intake(pen: Pen, depth: F64, time: F64) {
  pen.line(pipe[..3], 0.66, "#2590ab")
  for i in 0..7 {
    rise = (time * 0.9 + F64(i) / 7.0).floor_mod(1.0)
    pen.oval((-half_length - 3.0, 0.8 + rise * (quay_height - 1.2)), 0.13, 0.35, "#d8fbffbb")
  }

  for i in 0..16 {
    left = 1.0 - (time * 0.8 + scatter(i)).floor_mod(1.0)
    y = min(0.6, depth) * (1.0 - left) + left * min(depth, 4.5) * scatter(i + 50)
    pen.faded(
      1.0 - left,
      () => pen.oval((-half_length + 0.4 + 6.0 * left, y * 0.9), 0.45, 0.05, "#d8fbff"),
    )
  }
}

fn draw_outfall(pen: Pen, time: F64) {
  mouth = (pier_edge - 0.3, quay_height + 0.7)
  splash = (pier_edge - 1.7, sea_level)
  pen.line(curve(mouth, (splash.0 + 0.2, mouth.1), splash), 0.55, "#d3f4f7")
  for i in 0..8 {
    age = (time * 1.7 + scatter(i)).floor_mod(1.0)
    pen.disc(
      (splash.0 + age * (2.0 * scatter(i + 8) - 1.0), sea_level + 2.4 * age * (1.0 - age)),
      0.3 * (1.0 - age),
      "#ffffff",
    )
  }

  for i in 0..6 {
    age = (time * 0.55 + F64(i) / 6.0).floor_mod(1.0)
    pen.faded(
      0.6 * (1.0 - age),
      () => pen.disc(
        (pier_edge + 3.45 + 2.6 * age * age, quay_height + 6.2 + 3.2 * age),
        0.3 + 0.8 * age,
        "#f4f1ea",
      ),
    )
  }
}
