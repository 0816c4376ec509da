// Shapes that the rest of the painting is made from.
import browser
import math { tau }
import ../vector { Vector }

pub type Pen = CanvasRenderingContext2D

pub const origin = Vector {}

pub fn circle(pen: Pen, center: Vector, radius: F64) {
  pen.begin_path()
  pen.arc(center.x, center.y, radius, 0, tau)
}

pub fn disc(pen: Pen, center: Vector, radius: F64, color: Str) {
  circle(pen, center, radius)
  fill(pen, color)
}

pub fn ring(pen: Pen, center: Vector, radius: F64, color: Str, width: F64) {
  circle(pen, center, radius)
  stroke(pen, color, width)
}

// A gradient is slow to paint, so this fills only the part of a disc that will show.
pub fn band(pen: Pen, center: Vector, inner: F64, outer: F64, gradient: CanvasGradient) {
  circle(pen, center, (inner + outer) / 2.0)
  pen.stroke_style = gradient
  pen.line_width = outer - inner
  pen.stroke()
}

pub fn line(pen: Pen, from: Vector, to: Vector, color: Str, width: F64) {
  path(pen, [from, to])
  stroke(pen, color, width)
}

pub fn path(pen: Pen, points: [Vector]) {
  pen.begin_path()
  for point in points { pen.line_to(point.x, point.y) }
}

pub fn hexagon(pen: Pen, center: Vector, radius: F64) {
  path(pen, List.filled_by(6, corner => center + Vector.toward(F64(corner) / 6.0) * radius))
  pen.close_path()
}

// A rounded rectangle around `center`.
pub fn box(pen: Pen, center: Vector, width: F64, height: F64, corner: F64) {
  pen.begin_path()
  pen.round_rect(center.x - width / 2.0, center.y - height / 2.0, width, height, corner)
}

pub fn fill(pen: Pen, color: Str) {
  pen.fill_style = color
  pen.fill()
}

pub fn stroke(pen: Pen, color: Str, width: F64) {
  pen.stroke_style = color
  pen.line_width = width
  pen.stroke()
}

pub fn label(pen: Pen, text: Str, center: Vector, size: Int, color: Str) {
  pen.font = "bold {size}px system-ui, sans-serif"
  pen.text_align = :center
  pen.fill_style = color

  // Capitals and digits are about 0.72 of the size tall, and stand on the baseline.
  pen.fill_text(text, center.x, center.y + F64(size) * 0.36)
}

// Paints with the origin moved to `place` and the axes turned, and then puts the pen back as it
// was.
pub fn placed(pen: Pen, place: Vector, turns: F64, paint: fn()) {
  pen.save()
  pen.translate(place.x, place.y)
  pen.rotate(turns * tau)
  paint()
  pen.restore()
}

// A number from 0 to 1 that looks random, and is the same for the same `n` in every picture.
pub fn scatter(n: Int) -> F64 { ((F64(n) * 12.9898 + 4.1).sin() * 43758.5453).floor_mod(1.0) }
