// Shorthands for the canvas, which take points.
import browser
import math { tau }
import ../rules/point { Point }
import ./portrait { Bitmap }

pub type Pen = CanvasRenderingContext2D

pub fn fill_circle(pen: Pen, center: Point, radius: F64) {
  pen.begin_path()
  pen.arc(center.x, center.y, radius, 0, tau)
  pen.fill()
}

pub fn stroke_circle(pen: Pen, center: Point, radius: F64) {
  pen.begin_path()
  pen.arc(center.x, center.y, radius, 0, tau)
  pen.stroke()
}

// Begins a path through these points, for the caller to fill or stroke.
pub fn trace(pen: Pen, points: [Point]) {
  pen.begin_path()
  for point in points { pen.line_to(point.x, point.y) }
}

// Whatever `paint` strokes is dashed. The gaps are wide enough to show between round ends.
pub fn dashed(pen: Pen, paint: fn()) {
  pen.set_line_dash([2.0 * pen.line_width, 3.0 * pen.line_width])
  paint()
  pen.set_line_dash(List<F64>())
}

// Gives the canvas a pixel for each of the screen's, and returns its size in CSS pixels, which are
// what the pen then draws in.
pub fn fit(pen: Pen) -> Point {
  canvas = pen.canvas
  size = Point { x: F64(max(1, canvas.client_width)), y: F64(max(1, canvas.client_height)) }
  ratio = min(window.device_pixel_ratio, 2.0)
  width = (size.x * ratio).round().to_int_clamped(1)
  height = (size.y * ratio).round().to_int_clamped(1)
  if canvas.width != width or canvas.height != height {
    canvas.width = width
    canvas.height = height
  }

  pen.set_transform(ratio, 0, 0, ratio, 0, 0)
  size
}

pub fn to_image(bitmap: Bitmap) -> OffscreenCanvas {
  image = OffscreenCanvas(bitmap.width, bitmap.height)
  pen = image.get_context("2d") else panic("a new canvas has a 2D context")
  pen.put_image_data(ImageData(Uint8ClampedArray(bitmap.bytes), bitmap.width, bitmap.height), 0, 0)
  image
}

pub fn label(pen: Pen, text: Str, at: Point, color: Str, align: CanvasTextAlign) {
  pen.font = "500 12px system-ui, sans-serif"
  pen.text_align = align
  pen.text_baseline = :middle
  pen.fill_style = color
  pen.fill_text(text, at.x, at.y)
}
