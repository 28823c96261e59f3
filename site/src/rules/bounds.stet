// Where the center of the view may go, and why. The camera works out where a move would take it,
// and then goes to the nearest point that's allowed here.
import ./camera { Camera }
import ./curves { blend, ramp }
import ./point { Point }
import ./storm

// From far off, each edge of the slice keeps this share of the way from the middle of the screen to
// its rim. So the storm fills the screen, with a strip of ground for the controls to lie on.
const side_clearance = 0.9
const ground_clearance = 0.76
const top_clearance = 1.0

// From this depth on, the ground and the top may come this much nearer to the middle, and the sides
// may reach it. A speck that ends at an edge is then in plain view.
const close_depth = 0.4
const close_clearance = 0.25

// In meters. Much higher than this, the crosshair would open above the cloud.
const highest_home = 11_000.0

// Under this depth, the view is far enough back for a slide across the storm to be gentle.
const homing_depth = 0.04

// A rectangle of the storm, in meters.
pub type Bounds { west: F64, east: F64, bottom: F64, top: F64 }

const anywhere = Bounds {
  west: -F64.infinity(),
  east: F64.infinity(),
  bottom: -F64.infinity(),
  top: F64.infinity(),
}

pub fn Bounds.nearest(self, wanted: Point) -> Point {
  Point { x: wanted.x.clamp(@west, @east), y: wanted.y.clamp(@bottom, @top) }
}

// The center of the whole storm's view. The ground is near the bottom of the screen, unless that
// would lift the middle off the cloud.
pub fn home(camera: Camera) -> Point {
  half_height = camera.middle().y * camera.widest_span() / camera.short_side()
  Point { x: storm.width / 2.0, y: min(half_height * ground_clearance, highest_home) }
}

// These keep the storm in sight. A flight, a followed speck and a resize all stay within them.
pub fn usual(camera: Camera) -> Bounds {
  half = camera.middle() / camera.pixels_per_meter()
  closeness = ramp(camera.depth(), 0.0, close_depth)

  // Each edge may always be as few pixels from the middle as it is in the whole storm. Zooming in
  // on the slice only pushes its edges outward, so these never get in the way of that.
  whole = home(camera)
  shrink = camera.span / camera.widest_span()
  side = min(half.x * blend(side_clearance, 0.0, closeness), whole.x * shrink)
  below = min(half.y * blend(ground_clearance, close_clearance, closeness), whole.y * shrink)
  above = min(
    half.y * blend(top_clearance, close_clearance, closeness),
    (storm.height - whole.y) * shrink,
  )

  // In the whole storm there's no room to go up or down, and rounding may put the top under the
  // bottom.
  Bounds {
    west: side,
    east: storm.width - side,
    bottom: below,
    top: max(below, storm.height - above),
  }
}

// A zoom in never leaves its spot, so long as that's in the slice and its pixel is on the screen.
// Fingers move one at a time, so a pinch drags a little too, and may go past the usual bounds.
pub fn for_zoom_in(camera: Camera, spot: Point, pixel: Point) -> Bounds {
  is_in_slice = 0.0 <= spot.x <= storm.width and 0.0 <= spot.y <= storm.height
  if is_in_slice and camera.shows(pixel, 0.0) { anywhere } else { usual(camera) }
}

// A drag has the usual bounds. If a pinch has left the view outside them, a drag goes no further
// that way, and doesn't jump back.
pub fn for_drag(camera: Camera) -> Bounds {
  (bounds, here) = (usual(camera), camera.center)
  Bounds {
    west: min(bounds.west, here.x),
    east: max(bounds.east, here.x),
    bottom: min(bounds.bottom, here.y),
    top: max(bounds.top, here.y),
  }
}

// A zoom out has the usual bounds, and closes in from both sides as well. So it ends at home, apart
// from how far she has dragged the view aside. `before` is the camera as this step of it began.
pub fn for_zoom_out(camera: Camera, before: Camera) -> Bounds {
  (bounds, middle) = (usual(camera), home(camera).x)
  dragged = max(0.0, (before.center.x - middle).abs() - zooming_room(before))
  room = zooming_room(camera) + dragged
  Bounds { ..bounds, west: max(bounds.west, middle - room), east: min(bounds.east, middle + room) }
}

// How far east or west of home a zoom to this span can go, with no dragging.
fn zooming_room(camera: Camera) -> F64 {
  storm.width / 2.0 * (1.0 - camera.span / camera.widest_span())
}

// A glide out to the whole storm backs straight away at first, and then heads for home itself.
// Unlike a zoom out by hand, it undoes any drag.
pub fn turn_for_home(camera: Camera) -> Point? {
  if camera.depth() < homing_depth { home(camera) } else { none }
}
