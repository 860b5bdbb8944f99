// Drawing on a canvas in a picture's own units, with y going up.
import browser
import math { tau }

pub type Point = (F64, F64)

// The width and the height are the canvas's, in pixels.
pub type Pen {
  context: CanvasRenderingContext2D,
  pub readonly width: F64,
  pub readonly height: F64,
}

// Sizes a canvas to its place on the screen, and returns a pen that counts pixels from the bottom
// left corner. It's none while the canvas has no room.
pub fn Pen.on(canvas: HTMLCanvasElement) -> Pen? {
  (width, height) = (F64(canvas.client_width), F64(canvas.client_height))
  if width < 1.0 or height < 1.0 { return none }

  pixel_ratio = min(window.device_pixel_ratio, 2.0)
  (columns, rows) =
    ((width * pixel_ratio).to_int_clamped(1, 9000), (height * pixel_ratio).to_int_clamped(1, 9000))
  if canvas.width != columns { canvas.width = columns }
  if canvas.height != rows { canvas.height = rows }

  context = try canvas.get_context("2d")
  context.set_transform(pixel_ratio, 0, 0, -pixel_ratio, 0, rows)
  context.line_join = :round
  Pen { context, width, height }
}

// Draws with the origin moved to `to`, and with everything `scale` times as large.
pub fn Pen.moved(self, to: Point, scale: F64, draw: fn()) {
  @context.save()
  @context.translate(to.0, to.1)
  @context.scale(scale, scale)
  draw()
  @context.restore()
}

// Draws with the origin moved to `to`, and with level lines rising by `slope`.
pub fn Pen.sheared(self, to: Point, slope: F64, draw: fn()) {
  @context.save()
  @context.transform(1, slope, 0, 1, to.0, to.1)
  draw()
  @context.restore()
}

pub fn Pen.faded(self, opacity: F64, draw: fn()) {
  @context.save()
  @context.global_alpha = @context.global_alpha * opacity.clamp(0.0, 1.0)
  draw()
  @context.restore()
}

pub fn Pen.inside(self, outline: [Point], draw: fn()) {
  @context.save()
  @trace(outline)
  @context.clip()
  draw()
  @context.restore()
}

fn Pen.trace(self, points: [Point]) {
  @context.begin_path()
  for (x, y) in points { @context.line_to(x, y) }
}

pub fn Pen.shape(self, points: [Point], color: Str) {
  @trace(points)
  @context.fill_style = color
  @context.fill()
}

// Fills a shape with colors that are evenly spaced from the height `top` to the height `bottom`.
pub fn Pen.shade(self, points: [Point], top: F64, bottom: F64, colors: [Str]) {
  gradient = @context.create_linear_gradient(0, top, 0, bottom)
  for i, color in colors {
    gradient.add_color_stop(F64(i) / F64(colors.size - 1), color)
  }

  @trace(points)
  @context.fill_style = gradient
  @context.fill()
}

pub fn Pen.box(self, left: F64, bottom: F64, width: F64, height: F64, color: Str) {
  @context.fill_style = color
  @context.fill_rect(left, bottom, width, height)
}

pub fn Pen.line(self, points: [Point], width: F64, color: Str, dash: F64 = 0.0) {
  @trace(points)
  @context.line_width = width
  @context.stroke_style = color
  if dash > 0.0 { @context.set_line_dash([dash, dash]) }
  @context.stroke()
  if dash > 0.0 { @context.set_line_dash(List<F64>()) }
}

pub fn Pen.oval(self, center: Point, across: F64, up: F64, color: Str) {
  @context.begin_path()
  @context.ellipse(center.0, center.1, across, up, 0, 0, tau)
  @context.fill_style = color
  @context.fill()
}

pub fn Pen.disc(self, center: Point, radius: F64, color: Str) {
  @oval(center, radius, radius, color)
}

pub fn Pen.ring(self, center: Point, radius: F64, width: F64, color: Str) {
  @context.begin_path()
  @context.arc(center.0, center.1, radius, 0, tau)
  @context.line_width = width
  @context.stroke_style = color
  @context.stroke()
}

// `size` is in the picture's units, and `at` is halfway up the letters. A text that's wider than
// `room` is squeezed to fit.
pub fn Pen.write(
  self,
  text: Str,
  at: Point,
  size: F64,
  color: Str,
  align: CanvasTextAlign = :center,
  room: F64? = none,
) {
  // Browsers round very small fonts, so this scales one of an ordinary size.
  @context.save()
  @context.translate(at.0, at.1)
  @context.scale(size / 16.0, -size / 16.0)
  @context.font = "600 16px system-ui, sans-serif"
  @context.text_align = align
  @context.text_baseline = :middle
  @context.fill_style = color
  match room {
    some(width) => @context.fill_text(text, 0, 0, width * 16.0 / size)
    none => @context.fill_text(text, 0, 0)
  }

  @context.restore()
}

pub fn rectangle(left: F64, bottom: F64, right: F64, top: F64) -> List<Point> {
  [(left, bottom), (right, bottom), (right, top), (left, top)]
}

// Points along a curve that's drawn toward `control`, including both of its ends.
pub fn curve(from: Point, control: Point, to: Point) -> List<Point> {
  List.filled_by(11, i => {
    t = F64(i) / 10.0
    (a, b, c) = ((1.0 - t) * (1.0 - t), 2.0 * t * (1.0 - t), t * t)
    (a * from.0 + b * control.0 + c * to.0, a * from.1 + b * control.1 + c * to.1)
  })
}

// A number from 0 to 1 that looks random, and is the same in every frame.
pub fn scatter(seed: Int) -> F64 { ((F64(seed) * 12.9898).sin() * 43758.5453).floor_mod(1.0) }
