// Small drawing helpers, and the colors that the pictures share.
import browser
import math { tau }

pub type Pen = CanvasRenderingContext2D

pub data Point { x: F64, y: F64 }

// A picture's size in the units that it's drawn in. Its canvas has twice as many pixels each way,
// so that lines stay sharp.
pub data Frame { width: F64, height: F64 }

pub const sharpness = 2.0

pub const ink = "#2b1710"
pub const cream = "#fbf1d9"
pub const gold = "#f2b93b"
pub const scarlet = "#c8322b"

// Wipes a canvas, and sets its pen to draw in a frame's units.
pub fn start(pen: Pen, frame: Frame) {
  pen.set_transform(sharpness, 0, 0, sharpness, 0, 0)
  pen.clear_rect(0, 0, frame.width, frame.height)
  pen.line_cap = :round
  pen.line_join = :round
  pen.text_baseline = :middle
}

pub fn at(x: F64, y: F64) -> Point { Point { x, y } }

pub fn Point.distance_to(self, other: Point) -> F64 { (@x - other.x).hypot(@y - other.y) }

pub fn Point.toward(self, other: Point, share: F64) -> Point {
  at(blend(@x, other.x, share), blend(@y, other.y, share))
}

pub fn blend(from: F64, to: F64, share: F64) -> F64 { from + (to - from) * share }

// Rises smoothly from 0 to 1 as `value` goes from `from` to `to`.
pub fn ease(value: F64, from: F64, to: F64) -> F64 {
  share = ((value - from) / (to - from)).clamp(0.0, 1.0)
  share * share * (3.0 - 2.0 * share)
}

// A number from 0 to 1 that looks random, but is the same in every frame.
pub fn speckle(n: Int) -> F64 { ((F64(n) * 12.9898).sin() * 43758.5453).floor_mod(1.0) }

pub fn disc(pen: Pen, center: Point, radius: F64, color: Str) {
  oval(pen, center, radius, radius, color)
}

pub fn oval(pen: Pen, center: Point, across: F64, down: F64, color: Str) {
  pen.begin_path()
  pen.ellipse(center.x, center.y, across, down, 0, 0, tau)
  pen.fill_style = color
  pen.fill()
}

pub fn circle(pen: Pen, center: Point, radius: F64, color: Str, width: F64) {
  pen.begin_path()
  pen.arc(center.x, center.y, radius, 0, tau)
  outline(pen, color, width)
}

pub fn box(pen: Pen, corner: Point, width: F64, height: F64, color: Str) {
  pen.fill_style = color
  pen.fill_rect(corner.x, corner.y, width, height)
}

// Strokes the shape that was drawn last.
pub fn outline(pen: Pen, color: Str, width: F64) {
  pen.stroke_style = color
  pen.line_width = width
  pen.stroke()
}

fn path(pen: Pen, points: [Point]) {
  pen.begin_path()
  for point in points { pen.line_to(point.x, point.y) }
}

pub fn line(pen: Pen, points: [Point], color: Str, width: F64) {
  path(pen, points)
  outline(pen, color, width)
}

pub fn dashes(pen: Pen, points: [Point], color: Str, width: F64) {
  pen.set_line_dash([5.0, 6.0])
  line(pen, points, color, width)
  pen.set_line_dash(List<F64>())
}

pub fn shape(pen: Pen, points: [Point], color: Str) {
  path(pen, points)
  pen.close_path()
  pen.fill_style = color
  pen.fill()
}

pub fn star(pen: Pen, center: Point, radius: F64, color: Str) {
  points = List.filled_by(10, i => {
    (angle, reach) = (F64(i) * tau / 10.0, if i % 2 == 0 { radius } else { radius * 0.5 })
    at(center.x + reach * angle.sin(), center.y - reach * angle.cos())
  })

  shape(pen, points, color)
}

pub fn write(
  pen: Pen,
  text: Str,
  place: Point,
  color: Str,
  size: F64 = 13.0,
  align: CanvasTextAlign = :center,
  style: Str = "",
) {
  pen.font = "{style} {size}px Georgia, 'Liberation Serif', serif"
  pen.text_align = align
  pen.fill_style = color
  pen.fill_text(text, place.x, place.y)
}
