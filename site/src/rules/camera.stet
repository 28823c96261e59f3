// Which part of the storm is on the screen. Screen points are in pixels, with y pointing down.
import ./curves { blend, ramp }
import ./point { Point }
import ./storm

// A tenth of a millimeter, in which one cloud droplet is plain to see.
pub const closest_span = 0.0001

// `span` is how many meters fit across the screen's shorter side.
pub type Camera { pub readonly center: Point, pub readonly span: F64, pub readonly size: Point }

// Shows the whole storm.
pub fn Camera.new(size: Point) -> Camera {
  var camera = Camera { center: Point {}, span: 1.0, size }
  camera.pin(Point { x: 13_000.0 }, camera.middle(), camera.widest_span())
  camera
}

pub fn Camera.short_side(self) -> F64 { min(@size.x, @size.y) }

pub fn Camera.middle(self) -> Point { @size * 0.5 }

pub fn Camera.pixels_per_meter(self) -> F64 { @short_side() / @span }

pub fn Camera.widest_span(self) -> F64 {
  max(17_500.0 / @size.y, 23_500.0 / @size.x) * @short_side()
}

pub fn Camera.is_close_up(self) -> Bool { @span <= 5_000.0 }

// How far in it's zoomed, from 0 for the whole storm to 1 for a droplet, by even steps of ten.
pub fn Camera.depth(self) -> F64 {
  (@widest_span() / @span).ln() / (@widest_span() / closest_span).ln()
}

pub fn Camera.span_at(self, depth: F64) -> F64 {
  @widest_span() * (closest_span / @widest_span()).pow(depth)
}

pub fn Camera.to_screen(self, at: Point) -> Point {
  @middle() + Point { x: at.x - @center.x, y: @center.y - at.y } * @pixels_per_meter()
}

pub fn Camera.to_world(self, pixel: Point) -> Point {
  offset = (pixel - @middle()) / @pixels_per_meter()
  Point { x: @center.x + offset.x, y: @center.y - offset.y }
}

// Whether this pixel is on the screen, or within `margin` of it.
pub fn Camera.shows(self, pixel: Point, margin: F64) -> Bool {
  -margin <= pixel.x <= @size.x + margin and -margin <= pixel.y <= @size.y + margin
}

// Zooms to `span` with the point `at` under `pixel`, or as near as it can without losing the storm.
pub fn Camera.pin(edit self, at: Point, pixel: Point, span: F64) {
  @span = span.clamp(closest_span, @widest_span())
  wanted = @center + (at - @to_world(pixel))
  half = @middle() / @pixels_per_meter()

  // Close up it may look further past the edges, so that a speck that ends there is in plain view.
  closeness = ramp(@depth(), 0.0, 0.4)
  side = min(half.x * blend(0.9, 0.0, closeness), storm.width / 2.0)
  lowest = half.y * blend(0.76, 0.25, closeness)
  highest = storm.height - half.y * blend(1.0, 0.25, closeness)
  @center = Point {
    x: wanted.x.clamp(side, storm.width - side),
    y: wanted.y.clamp(lowest, max(lowest, highest)),
  }
}

// A view of the whole storm stays one.
pub fn Camera.resize(edit self, size: Point) {
  was_widest = @span >= @widest_span()
  @size = size
  if was_widest { self = Camera(size) } else { @pin(@center, @middle(), @span) }
}
