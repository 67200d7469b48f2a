// Shorthand for the few shapes that everything is drawn with.
import browser
import math { tau }
import random
import ../rules/geometry { Vector }

pub type Pen = CanvasRenderingContext2D

pub fn fill_oval(pen: Pen, x: F64, y: F64, across: F64, down: F64, color: Str, tilt: F64 = 0.0) {
  pen.begin_path()
  pen.ellipse(x, y, across, down, tilt, 0, tau)
  pen.fill_style = color
  pen.fill()
}

pub fn fill_circle(pen: Pen, center: Vector, radius: F64, color: Str) {
  fill_oval(pen, center.x, center.y, radius, radius, color)
}

pub fn stroke_circle(pen: Pen, center: Vector, radius: F64, color: Str, width: F64) {
  pen.begin_path()
  pen.arc(center.x, center.y, radius, 0, tau)
  stroke(pen, color, width)
}

pub fn trace_path(pen: Pen, points: [Vector]) {
  pen.begin_path()
  for point in points { pen.line_to(point.x, point.y) }
}

pub fn fill_shape(pen: Pen, points: [Vector], color: Str) {
  trace_path(pen, points)
  pen.fill_style = color
  pen.fill()
}

pub fn stroke_shape(pen: Pen, points: [Vector], color: Str, width: F64) {
  trace_path(pen, points)
  pen.close_path()
  stroke(pen, color, width)
}

pub fn stroke_line(pen: Pen, points: [Vector], color: Str, width: F64) {
  trace_path(pen, points)
  stroke(pen, color, width)
}

pub fn stroke(pen: Pen, color: Str, width: F64) {
  pen.stroke_style = color
  pen.line_width = width
  pen.stroke()
}

// White text with a colored edge, centered on the origin.
pub fn draw_label(pen: Pen, text: Str, size: F64, edge_color: Str) {
  pen.font = "700 {size}px ui-rounded, system-ui, sans-serif"
  pen.text_align = :center
  pen.text_baseline = :middle
  pen.stroke_style = edge_color
  pen.line_width = 6
  pen.stroke_text(text, 0, 1)
  pen.fill_style = "#fff"
  pen.fill_text(text, 0, 1)
}

// Draws with the origin moved and turned, and then puts the pen back as it was.
pub fn placed(pen: Pen, origin: Vector, angle: F64, draw: fn()) {
  pen.save()
  pen.translate(origin.x, origin.y)
  pen.rotate(angle)
  draw()
  pen.restore()
}

pub fn angle_of(vector: Vector) -> F64 { vector.y.atan2(vector.x) }

const noise_table = random_shares(1009)

fn random_shares(count: Size) -> List<F64> {
  var rng = random.new(7)
  List.filled_by(count, _ => rng.float())
}

// A number from 0 to 1 that looks random, but is the same in every frame.
pub fn noise(thing: Int, feature: Int) -> F64 {
  noise_table[(thing * 37 + feature * 211).floor_mod(noise_table.size)]
}
