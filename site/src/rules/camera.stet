// Which part of the storm is on the screen. Screen points are in pixels, with y pointing down.
// bounds.stet says where each kind of move may take the view.
import ./bounds
import ./point { Point }

// A tenth of a millimeter, in which one cloud droplet is plain to see.
pub const closest_span = 0.0001

// `span` is how many meters fit across the screen's shorter side.
pub type Camera { pub readonly center: Point, pub readonly span: F64, pub readonly size: Point }

// Shows the whole storm.
pub fn Camera.new(size: Point) -> Camera {
  var camera = Camera { center: Point {}, span: 1.0, size }
  camera.pin(bounds.home(camera), camera.middle(), camera.widest_span())
  camera
}

pub fn Camera.short_side(self) -> F64 { min(@size.x, @size.y) }

pub fn Camera.middle(self) -> Point { @size * 0.5 }

pub fn Camera.pixels_per_meter(self) -> F64 { @short_side() / @span }

pub fn Camera.widest_span(self) -> F64 {
  max(17_500.0 / @size.y, 23_500.0 / @size.x) * @short_side()
}

pub fn Camera.is_close_up(self) -> Bool { @span <= 5_000.0 }

// How far in it's zoomed, from 0 for the whole storm to 1 for a droplet, by even steps of ten.
pub fn Camera.depth(self) -> F64 {
  (@widest_span() / @span).ln() / (@widest_span() / closest_span).ln()
}

pub fn Camera.span_at(self, depth: F64) -> F64 {
  @widest_span() * (closest_span / @widest_span()).pow(depth)
}

pub fn Camera.to_screen(self, at: Point) -> Point {
  @middle() + Point { x: at.x - @center.x, y: @center.y - at.y } * @pixels_per_meter()
}

pub fn Camera.to_world(self, pixel: Point) -> Point {
  offset = (pixel - @middle()) / @pixels_per_meter()
  Point { x: @center.x + offset.x, y: @center.y - offset.y }
}

// Whether this pixel is on the screen, or within `margin` of it.
pub fn Camera.shows(self, pixel: Point, margin: F64) -> Bool {
  -margin <= pixel.x <= @size.x + margin and -margin <= pixel.y <= @size.y + margin
}

// Zooms to `span` with the point `at` under `pixel`, or as near as it can without losing the storm.
pub fn Camera.pin(edit self, at: Point, pixel: Point, span: F64) {
  @set_span(span)
  @center = bounds.usual(self).nearest(@center_for(at, pixel))
}

// A gesture: what was at `from` is now at `to`, and `scale` times as large.
pub fn Camera.steer(edit self, from: Point, to: Point, scale: F64) {
  (before, spot) = (copy self, @to_world(from))
  @set_span(@span / scale)
  allowed = if scale > 1.0 {
    bounds.for_zoom_in(self, spot, to)
  } else if scale < 1.0 {
    bounds.for_zoom_out(self, before)
  } else {
    bounds.for_drag(self)
  }

  @center = allowed.nearest(@center_for(spot, to))
}

fn Camera.set_span(edit self, span: F64) { @span = span.clamp(closest_span, @widest_span()) }

// The center that would put the point `at` under `pixel`.
fn Camera.center_for(self, at: Point, pixel: Point) -> Point { @center + (at - @to_world(pixel)) }

// A view of the whole storm stays one.
pub fn Camera.resize(edit self, size: Point) {
  was_widest = @span >= @widest_span()
  @size = size
  if was_widest { self = Camera(size) } else { @pin(@center, @middle(), @span) }
}
