// The dock itself, cut along its middle: the far wall, the floor, the gate and the head.
import ../rules/docking
import ../rules/slosh
import ../rules/units { in_meters }
import ./camera { Camera }
import ./pen { Pen, Point, rectangle, scatter }

pub const half_length = slosh.dock_length / 2.0
pub const quay_height = 10.6
pub const sea_level = in_meters(docking.full_level)

// The gate is astern of the ship, and the pier that the pump stands on is beyond it.
pub const pier_edge = -half_length - 5.0

pub const ground_color = "#141d27"
const course_height = quay_height / 12.0

pub fn draw_far_wall(pen: Pen) {
  pen.box(-half_length, 0, slosh.dock_length + 4.0, quay_height, "#a89f8c")
  for course in 0..12 { draw_course(pen, course) }

  // The wall is stained and weedy wherever the water has been.
  pen.shade(rectangle(-half_length, 0, half_length + 4.0, sea_level), sea_level, 0, [
    "#3c4a3666", "#39443f5c", "#16222bd0",
  ])
  for i in 0..90 {
    x = -half_length + slosh.dock_length * scatter(i)
    length = 0.2 + 1.3 * scatter(i + 300).powi(3)
    pen.box(x, sea_level - length, 0.15 + 0.5 * scatter(i + 600), length, "#3d5a3455")
  }

  pen.box(-half_length, quay_height - 0.3, slosh.dock_length + 4.0, 0.3, "#d9d0ba")
  draw_depth_board(pen, half_length - 2.2)
  draw_ladder(pen, -half_length + 3.6)
}

// Every third course is a ledge, which casts a shadow on the one below.
fn draw_course(pen: Pen, course: Int) {
  bottom = F64(course) * course_height
  for stone in 0..25 {
    left = -half_length + 2.3 * F64(stone) + if course % 2 == 0 { 0.0 } else { 1.15 }
    shade = scatter(course * 31 + stone)
    if shade < 0.45 {
      pen.box(left, bottom, 2.3, course_height, if shade < 0.2 { "#ffffff12" } else { "#00000012" })
    }

    pen.box(left, bottom, 0.05, course_height, "#00000022")
  }

  pen.box(-half_length, bottom, slosh.dock_length + 4.0, 0.05, "#00000022")
  if course % 3 == 0 {
    pen.box(-half_length, bottom, slosh.dock_length + 4.0, 0.1, "#ffffff30")
    pen.box(-half_length, bottom - 0.25, slosh.dock_length + 4.0, 0.25, "#00000026")
  }
}

fn draw_depth_board(pen: Pen, x: F64) {
  pen.box(x - 0.6, 0, 1.2, 10.3, "#ece5d0")
  for depth in 0..10 {
    pen.box(x - 0.6, F64(depth), 0.3, 0.5, "#26313b")
    if depth > 0 { pen.write("{depth}", (x + 0.18, F64(depth)), 0.7, "#26313b") }
  }
}

fn draw_ladder(pen: Pen, x: F64) {
  for rail in [x, x + 0.6] { pen.box(rail, 0, 0.07, quay_height + 0.6, "#2b2f33aa") }
  for rung in 1..26 { pen.box(x, F64(rung) * 0.42, 0.6, 0.05, "#2b2f33aa") }
}

// The parts that the cut goes through are in front of the water.
pub fn draw_section(pen: Pen, camera: Camera) {
  edge = head_steps() + [(camera.right + 1.0, quay_height)]
  floor: List<Point> = [(camera.left - 1.0, 0.0)]
  pen.shape(
    floor + edge + [(camera.right + 1.0, camera.bottom), (camera.left - 1.0, camera.bottom)],
    ground_color,
  )
  pen.box(pier_edge, 0, 4.0, quay_height, ground_color)
  pen.line([(-half_length, -0.09), (half_length, -0.09)], 0.18, "#5d6874")
  pen.line(edge, 0.18, "#5d6874")
  pen.line(
    [(pier_edge, 0.0), (pier_edge, quay_height), (-half_length - 1.0, quay_height)],
    0.18,
    "#5d6874",
  )
  draw_gate(pen)
}

fn head_steps() -> List<Point> {
  var points = List<Point>()
  for step in 0..4 {
    x = half_length + 0.8 * F64(step)
    points.push((x, 3.0 * course_height * F64(step)))
    points.push((x, 3.0 * course_height * F64(step + 1)))
  }

  points
}

fn draw_gate(pen: Pen) {
  left = -half_length - 1.1
  pen.box(left, 0, 1.1, quay_height, "#39485a")
  for rib in 0..=8 { pen.box(left, F64(rib) * 1.3, 1.1, 0.16, "#5b6f86") }
}
