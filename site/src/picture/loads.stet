// What the dry dock reveals: a bar in the ground for each block's load, and a flag on each fitting
// that was crushed.
import ../rules/berth { Berth, Block, least_spacing }
import ../rules/contact { Pose }
import ../rules/hull { Fitting }
import ../rules/survey { Reading, Survey }
import ../rules/units { in_meters, in_tonnes, tonne }
import ../words
import ./basin
import ./camera { Camera }
import ./colors
import ./pen { Pen }

// Neighboring figures are squeezed if they'd come closer than this.
const figure_gap_pixels = 5.0

// The bars hang from `top`, and are `meters_per_kilogram` long for each kilogram.
data Chart { top: F64, meters_per_kilogram: F64, has_figures: Bool }

// `progress` goes from 0 to 1 as the bars grow, from aft to forward.
pub fn draw(pen: Pen, camera: Camera, berth: Berth, pose: Pose, survey: Survey, progress: F64) {
  // Each block gets one bar, and each crushed fitting one flag.
  claim draw_bar.calls.size == survey.readings.size
  claim before draw_bar(reading: drawn) { survey.readings.get(draw_bar.calls.size) == drawn }
  claim draw_flag.calls.size == survey.crushed_fittings.size
  claim every fitting in survey.crushed_fittings { draw_flag(fitting: fitting) called }

  // Where there's room for figures, the blocks are numbered from 1, as they are in the table.
  claim before draw_number(_, number, block) {
    number == draw_number.calls.size + 1 and survey.readings.get(number - 1)?.block == block
  }

  claim if camera.scale > 12.0 { draw_number.calls.size == survey.readings.size }

  top = -camera.pixels(6.0)
  room = top - camera.bottom - camera.pixels(20.0)
  longest = max(survey.peak_load(), berth.rating * 11 / 10)
  chart = Chart { top, meters_per_kilogram: room / F64(longest), has_figures: camera.scale > 12.0 }
  pen.faded(progress * 3.0, () => draw_rating(pen, camera, chart, berth))
  for i, reading in survey.readings {
    grown = (2.0 * progress - F64(i) / F64(survey.readings.size)).clamp(0.0, 1.0)
    pen.faded(
      grown * 4.0,
      () => draw_bar(pen, camera, chart, berth, reading, 1.0 - (1.0 - grown).powi(3)),
    )
    if chart.has_figures { draw_number(pen, i + 1, reading.block) }
  }

  for i, fitting in reverse survey.crushed_fittings {
    pen.faded(progress * 3.0, () => draw_flag(pen, camera, berth, pose, fitting, i))
  }
}

fn draw_number(pen: Pen, number: Int, block: Block) {
  claim Pen.write(text: "{number}") called

  pen.write("{number}", (in_meters(block.at), 0.5), 0.58, "#1d2832")
}

fn draw_rating(pen: Pen, camera: Camera, chart: Chart, berth: Berth) {
  claim Pen.write(text: "crushed over {in_tonnes(berth.rating).to_fixed(0)} t") called

  y = chart.top - F64(berth.rating) * chart.meters_per_kilogram
  reach = in_meters(berth.hull.length) / 2.0 + 5.0
  color = colors.of_verdict(:fitting_crushed)
  pen.line([(-reach, y), (reach, y)], camera.pixels(1.0), color, dash: camera.pixels(4.0))

  label = "crushed over {in_tonnes(berth.rating).to_fixed(0)} t"
  if chart.has_figures {
    pen.write(label, (reach + 0.5, y), camera.pixels(12.0), color, align: :left)
    pen.write(
      "load in tonnes",
      (-reach - 0.5, chart.top - camera.pixels(11.0)),
      camera.pixels(12.0),
      colors.faint,
      align: :right,
    )
  } else {
    pen.write(label, (0.0, camera.bottom + camera.pixels(10.0)), camera.pixels(11.0), color)
  }
}

fn draw_bar(pen: Pen, camera: Camera, chart: Chart, berth: Berth, reading: Reading, grown: F64) {
  // Its figure is the block's whole load, in tonnes.
  claim before Pen.write(_, text) {
    text == in_tonnes(words.rounded(reading.load, tonne, limit: berth.rating)).to_fixed(0)
  }

  claim if chart.has_figures { Pen.write called }

  x = in_meters(reading.block.at)
  length = max(grown * F64(reading.load) * chart.meters_per_kilogram, camera.pixels(1.5))
  color = colors.of_reading(reading, berth.rating)
  pen.box(x - 0.5, chart.top - length, 1.0, length, color)
  if not chart.has_figures { return }

  // The figure has the ground behind it, in case it falls on the line of the rating.
  y = chart.top - length - camera.pixels(9.0)
  pen.box(x - 0.6, y - camera.pixels(6.0), 1.2, camera.pixels(13.0), basin.ground_color)
  figure = in_tonnes(words.rounded(reading.load, tonne, limit: berth.rating)).to_fixed(0)
  room = in_meters(least_spacing) - camera.pixels(figure_gap_pixels)
  pen.write(figure, (x, y), camera.pixels(11.0), color, room: room)
}

// Each flag is higher than the last, so that they don't cover each other on a narrow screen.
fn draw_flag(pen: Pen, camera: Camera, berth: Berth, pose: Pose, fitting: Fitting, index: Int) {
  claim Pen.write(text: "{fitting.kind.label} crushed") called

  x = in_meters(fitting.at + pose.offset)
  y = in_meters(pose.baseline(fitting.at) + berth.hull.keel_rise(fitting.at))
  pen.ring((x, y), 1.7, camera.pixels(2.0), "#ffffff")

  text = "{fitting.kind.label} crushed"
  pen.moved((x, y + 1.7), camera.pixels(1.0), () => {
    (height, half) = (30.0 + 26.0 * F64(index), 3.9 * F64(text.size) + 8.0)

    // Near a side of the picture, the flag slides along the top of its pole to stay in view.
    (left, right) =
      ((camera.left - x) * camera.scale + 4.0, (camera.right - x) * camera.scale - 4.0)
    middle = max(left + half, min(0.0, right - half))
    pen.line([(0.0, 0.0), (0.0, height)], 2.0, "#ffffff")
    pen.box(middle - half, height, 2.0 * half, 22.0, "#ffffff")
    pen.write(text, (middle, height + 11.0), 12.0, "#b3261a")
  })
}
