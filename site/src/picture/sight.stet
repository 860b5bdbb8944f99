// The docking sight, which magnifies the ship's way down. She's a dot, and the ground under her is
// the level at which she'd touch at each place, in the color of the verdict that she'd get there.
import ../rules/landings { Forecast, Landing, Spot }
import ../rules/units { Length, in_meters, meter }
import ./colors
import ./pen { Pen, Point, rectangle }

// What shows, in meters: `reach` to each side of the mark, and the levels from `low` to `high`.
data Frame { width: F64, height: F64, reach: F64, low: F64, high: F64 }

const usual_reach = 3.8
const scale_pixels = 26.0

// Labels that were closer than this, from middle to middle, would run together.
const label_pixels = 35.0

// It closes in as she comes down, and opens out if she swings wide.
fn Frame.new(pen: Pen, chart: [Landing], ship: Spot) -> Frame {
  floor = in_meters(chart[chart.size / 2].level)
  Frame {
    width: pen.width,
    height: pen.height,
    reach: max(usual_reach, in_meters(ship.offset).abs() + 0.2),
    low: floor - 0.1,
    high: floor + 1.22 * max(in_meters(ship.level) - floor, 1.15),
  }
}

fn Frame.x(self, offset: Length) -> F64 { @width / 2.0 * (1.0 + in_meters(offset) / @reach) }

fn Frame.y(self, level: Length) -> F64 {
  scale_pixels + (@height - scale_pixels) * (in_meters(level) - @low) / (@high - @low)
}

fn Frame.point(self, spot: Spot) -> Point { (@x(spot.offset), @y(spot.level)) }

pub fn draw(pen: Pen, chart: [Landing], ship: Spot, wake: [Spot], forecast: Forecast?) {
  frame = Frame(pen, chart, ship)
  pen.shade(rectangle(0, 0, pen.width, pen.height), pen.height, 0, ["#10293b", "#0b1722"])
  draw_ground(pen, frame, chart)
  draw_scale(pen, frame)
  draw_wake(pen, frame, wake)
  if forecast is some(ahead) { draw_forecast(pen, frame, ahead) }
  pen.disc(frame.point(ship), 11.0, "#ffffff2b")
  pen.disc(frame.point(ship), 6.0, "#ffffff")
}

// Each run of landings with the same verdict is one shape, so that no seams show.
fn draw_ground(pen: Pen, frame: Frame, chart: [Landing]) {
  var edge = List<Point>()
  for i, landing in chart {
    y = frame.y(landing.level)
    edge.push((frame.x(landing.offset - landings.spacing / 2), y))
    edge.push((frame.x(landing.offset + landings.spacing / 2), y))
    if chart.get(i + 1)?.verdict == landing.verdict { continue }

    color = colors.of_verdict(landing.verdict)
    pen.faded(if landing.verdict == :fitting_crushed { 0.3 } else { 0.55 }, () => {
      pen.shape(edge + [(edge[edge.size - 1].0, 0.0), (edge[0].0, 0.0)], color)
    })

    pen.line(edge, 3.0, color)
    edge.clear()
  }
}

fn draw_scale(pen: Pen, frame: Frame) {
  stride = (label_pixels / (frame.x(meter) - frame.x(0))).ceil().to_int_clamped(1, 6)
  for meters in -5..=5 {
    x = frame.x(meters * meter)
    if x < 14.0 or x > pen.width - 14.0 { continue }
    pen.box(x - 0.5, 20.0, 1.0, pen.height, if meters == 0 { "#ffffff55" } else { "#ffffff10" })
    if meters % stride != 0 { continue }
    pen.write(if meters == 0 { "mark" } else { "{meters.abs()} m" }, (x, 10.0), 11.0, "#f3ead6")
  }

  pen.write("← astern", (10.0, pen.height - 13.0), 11.0, colors.faint, align: :left)
  pen.write("ahead →", (pen.width - 10.0, pen.height - 13.0), 11.0, colors.faint, align: :right)
}

// Each stroke leaves out more of the oldest part, so the wake fades toward its tail.
fn draw_wake(pen: Pen, frame: Frame, wake: [Spot]) {
  points = wake.map(spot => frame.point(spot))
  for fifth in 0..5 {
    pen.line(points[points.size * fifth / 5..], 2.0, "#bfe9ff2e")
  }
}

fn draw_forecast(pen: Pen, frame: Frame, forecast: Forecast) {
  points = forecast.path.map(spot => frame.point(spot))
  verdict = forecast.verdict else return pen.line(points, 2.0, "#ffffff88", dash: 4.0)

  pen.line(points, 2.5, colors.of_verdict(verdict), dash: 4.0)
  pen.disc(points[points.size - 1], 7.0, colors.of_verdict(verdict))
  pen.disc(points[points.size - 1], 3.5, "#0b1722")
}
