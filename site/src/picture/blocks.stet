// The row of blocks. Each is a concrete pedestal with a timber cap.
import ../rules/berth { block_width }
import ../rules/survey { Reading, State }
import ../rules/units { in_meters }
import ./pen { Pen }

const half_width = in_meters(block_width) / 2.0
const pedestal_height = 1.1

table cap_color(state: State) -> Str {
  :clear   => "#a88a60"
  :loaded  => "#f4c774"
  :crushed => "#f0503c"
}

pub fn draw(pen: Pen, readings: [Reading]) {
  // Each block is drawn exactly once.
  claim draw_block.calls.size == readings.size
  claim before draw_block(_, drawn) { readings.get(draw_block.calls.size) == drawn }

  for reading in readings {
    pen.moved((in_meters(reading.block.at), 0.0), 1.0, () => draw_block(pen, reading))
  }
}

fn draw_block(pen: Pen, reading: Reading) {
  claim if reading.state == :crushed {
    draw_split_cap called and draw_cap never called
  } else {
    draw_cap(state: reading.state) called and draw_split_cap never called
  }

  draw_pedestal(pen)
  top = in_meters(reading.block.top)
  if reading.state == :crushed {
    draw_split_cap(pen, top)
  } else {
    draw_cap(pen, top, reading.state)
  }
}

fn draw_pedestal(pen: Pen) {
  (foot, top) = (half_width + 0.12, pedestal_height)
  pen.shape([(-foot, 0.0), (foot, 0.0), (half_width, top), (-half_width, top)], "#b4b9b8")
  pen.shape([(0.25, 0.0), (foot, 0.0), (half_width, top), (0.2, top)], "#8d9596")
}

fn draw_cap(pen: Pen, top: F64, state: State) {
  pen.box(-half_width, pedestal_height, 2.0 * half_width, top - pedestal_height, cap_color(state))
  for joint in [1.1, 1.4, 1.7] {
    if joint < top - 0.05 {
      pen.box(-half_width, joint, 2.0 * half_width, 0.04, "#3a271577")
    }
  }
}

fn draw_split_cap(pen: Pen, top: F64) {
  (low, middle) = (pedestal_height, (pedestal_height + top) / 2.0)
  pen.shape(
    [
      (-half_width, low),
      (-0.72, middle - 0.15),
      (-0.5, middle),
      (-0.68, middle + 0.12),
      (-half_width, top),
      (half_width, top),
      (0.7, middle + 0.05),
      (0.5, middle - 0.05),
      (0.66, middle - 0.2),
      (half_width, low),
    ],
    cap_color(:crushed),
  )
  pen.line([(0.1, top), (-0.12, middle), (0.12, low), (0.0, 0.85)], 0.08, "#2a1210")
  pen.line([(-0.85, 0.05), (-0.55, 0.3)], 0.1, cap_color(:crushed))
  pen.line([(0.5, 0.08), (0.95, 0.14)], 0.1, cap_color(:crushed))
}
