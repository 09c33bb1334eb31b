// Small shapes that every painter uses.
import browser
import math { tau }

pub type Pen = CanvasRenderingContext2D

pub data Point { x: F64, y: F64 }

pub fn Point.new(x: F64, y: F64) -> Point { Point { x, y } }

pub fn Point.distance_to(self, other: Point) -> F64 { (other.x - @x).hypot(other.y - @y) }

pub fn mix(from: F64, to: F64, share: F64) -> F64 { from + (to - from) * share }

pub fn oval(pen: Pen, x: F64, y: F64, radius_x: F64, radius_y: F64, tilt: F64 = 0.0) {
  pen.begin_path()
  pen.ellipse(x, y, radius_x, radius_y, tilt, 0, tau)
  pen.fill()
}

pub fn line(pen: Pen, color: Str, width: F64, points: [Point]) {
  pen.stroke_style = color
  pen.line_width = width
  pen.line_cap = :round
  pen.line_join = :round
  join(pen, points)
  pen.stroke()
}

pub fn polygon(pen: Pen, points: [Point]) {
  join(pen, points)
  pen.fill()
}

fn join(pen: Pen, points: [Point]) {
  pen.begin_path()
  for point in points { pen.line_to(point.x, point.y) }
}
