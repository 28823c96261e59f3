// Which part of the storm is on the screen. Screen points are in pixels, with y pointing down.
import ./curves { blend, ramp }
import ./point { Point }
import ./storm

// A tenth of a millimeter, in which one cloud droplet is plain to see.
pub const closest_span = 0.0001

// `span` is how many meters fit across the screen's shorter side.
pub type Camera { pub readonly center: Point, pub readonly span: F64, pub readonly size: Point }

// Shows the whole storm.
pub fn Camera.new(size: Point) -> Camera {
  var camera = Camera { center: Point {}, span: 1.0, size }
  camera.pin(camera.whole_storm_center(), camera.middle(), camera.widest_span())
  camera
}

// The ground is near the bottom of the screen, unless that would lift the middle off the cloud.
fn Camera.whole_storm_center(self) -> Point {
  half_height = @middle().y * @widest_span() / @short_side()
  Point { x: storm.width / 2.0, y: min(half_height * 0.76, 11_000.0) }
}

pub fn Camera.short_side(self) -> F64 { min(@size.x, @size.y) }

pub fn Camera.middle(self) -> Point { @size * 0.5 }

pub fn Camera.pixels_per_meter(self) -> F64 { @short_side() / @span }

pub fn Camera.widest_span(self) -> F64 {
  max(17_500.0 / @size.y, 23_500.0 / @size.x) * @short_side()
}

pub fn Camera.is_close_up(self) -> Bool { @span <= 5_000.0 }

// How far in it's zoomed, from 0 for the whole storm to 1 for a droplet, by even steps of ten.
pub fn Camera.depth(self) -> F64 {
  (@widest_span() / @span).ln() / (@widest_span() / closest_span).ln()
}

pub fn Camera.span_at(self, depth: F64) -> F64 {
  @widest_span() * (closest_span / @widest_span()).pow(depth)
}

pub fn Camera.to_screen(self, at: Point) -> Point {
  @middle() + Point { x: at.x - @center.x, y: @center.y - at.y } * @pixels_per_meter()
}

pub fn Camera.to_world(self, pixel: Point) -> Point {
  offset = (pixel - @middle()) / @pixels_per_meter()
  Point { x: @center.x + offset.x, y: @center.y - offset.y }
}

// Whether this pixel is on the screen, or within `margin` of it.
pub fn Camera.shows(self, pixel: Point, margin: F64) -> Bool {
  -margin <= pixel.x <= @size.x + margin and -margin <= pixel.y <= @size.y + margin
}

// Zooms to `span` with the point `at` under `pixel`, or as near as it can without losing the storm.
pub fn Camera.pin(edit self, at: Point, pixel: Point, span: F64) {
  @span = span.clamp(closest_span, @widest_span())
  wanted = @center + (at - @to_world(pixel))
  half = @middle() / @pixels_per_meter()

  // Close up it may look further past the edges, so that a speck that ends there is in plain view.
  closeness = ramp(@depth(), 0.0, 0.4)

  // Each edge may always be as few pixels from the middle as it is in the whole storm. Zooming in
  // on the slice only pushes its edges outward, so these limits never get in the way of that.
  whole = @whole_storm_center()
  shrink = @span / @widest_span()
  side = min(half.x * blend(0.9, 0.0, closeness), whole.x * shrink)
  below = min(half.y * blend(0.76, 0.25, closeness), whole.y * shrink)
  above = min(half.y * blend(1.0, 0.25, closeness), (storm.height - whole.y) * shrink)
  @center = between(
    Point { x: side, y: below },
    Point { x: storm.width - side, y: storm.height - above },
    wanted,
  )
}

// A gesture: what was at `from` is now at `to`, and `scale` times as large.
pub fn Camera.steer(edit self, from: Point, to: Point, scale: F64) {
  (spot, before, room_before) = (@to_world(from), @center, @room_aside())
  @pin(spot, to, @span / scale)
  wanted = @center + (spot - @to_world(to))
  is_in_slice = 0.0 <= spot.x <= storm.width and 0.0 <= spot.y <= storm.height
  if scale > 1.0 and is_in_slice and @shows(to, 0.0) {
    // Fingers move one at a time, so a pinch drags a little too, and that may cross a limit.
    @center = wanted
  } else if scale == 1.0 {
    // If it did, a drag goes no further that way, and doesn't jump back.
    @center = between(before, @center, wanted)
  } else if scale < 1.0 {
    // Zooming out ends on the whole storm, apart from how far she has dragged that aside.
    home = @whole_storm_center().x
    room = @room_aside() + max(0.0, (before.x - home).abs() - room_before)
    @center.x = @center.x.clamp(home - room, home + room)
  }
}

// How far east or west of the whole storm's center a zoom to this span can go, with no dragging.
fn Camera.room_aside(self) -> F64 { storm.width / 2.0 * (1.0 - @span / @widest_span()) }

// The point nearest to `wanted`, in the rectangle that has these opposite corners.
fn between(a: Point, b: Point, wanted: Point) -> Point {
  Point {
    x: wanted.x.clamp(min(a.x, b.x), max(a.x, b.x)),
    y: wanted.y.clamp(min(a.y, b.y), max(a.y, b.y)),
  }
}

// A view of the whole storm stays one.
pub fn Camera.resize(edit self, size: Point) {
  was_widest = @span >= @widest_span()
  @size = size
  if was_widest { self = Camera(size) } else { @pin(@center, @middle(), @span) }
}
