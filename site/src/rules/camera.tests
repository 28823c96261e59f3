// The camera and its bounds, first in a few windows, and then in any window after any gestures.
import math { tau }
import ./storm
import ./visit { Visit }
import ./world { World }

pub const screen = Point { x: 900.0, y: 800.0 }

// The tests of what a close-up shows use this too.
pub fn looking_at(place: Point, span: F64, size: Point = screen) -> Camera {
  var camera = Camera(size)
  camera.pin(place, camera.middle(), span)
  camera
}

const desk = Point { x: 1000.0, y: 800.0 }
const in_the_tower = Point { x: 10_000.0, y: 6_000.0 }

type Percent = Int where 0 <= it <= 100

test "the first view has the ground, the tower and its top, on a desk and on a phone" {
  camera = Camera(each(desk, Point { x: 390.0, y: 460.0 }, Point { x: 2200.0, y: 700.0 }))
  for corner in [Point { x: 4_000.0 }, Point { x: 20_000.0, y: 14_000.0 }] {
    expect camera.shows(camera.to_screen(corner), 0.0)
  }
}

test "a pinned point stays under its pixel, all the way down to a droplet" (depth: Percent) {
  var camera = Camera(desk)
  pixel = Point { x: 450.0, y: 420.0 }
  camera.pin(in_the_tower, pixel, camera.span_at(0.05 + F64(depth) * 0.0095))
  expect (camera.to_screen(in_the_tower) - pixel).length() < 0.01
  expect (camera.to_world(pixel) - in_the_tower).length() < camera.span / 1000.0
}

test "up in the storm is up on the screen" {
  camera = looking_at(in_the_tower, 800.0, size: desk)
  expect camera.to_screen(Point { x: 10_030.0, y: 6_100.0 }) == Point { x: 530.0, y: 300.0 }
}

test "the view can't be dragged off the storm or zoomed past its limits" (x: i32, y: i32, to: i16) {
  camera = looking_at(Point { x: F64(x), y: F64(y) }, F64(to), size: desk)
  expect 0.0 <= camera.depth() <= 1.0
  expect 0.0 <= camera.center.x <= storm.width and 0.0 < camera.center.y < storm.height
}

test "every edge of the slice can be seen at any zoom, and plainly close up" (depth: Percent) {
  at = Point { x: storm.width * each(0.0, 0.5, 1.0), y: storm.height * each(0.0, 0.5, 1.0) }
  var camera = Camera(desk)
  camera.pin(at, camera.middle(), camera.span_at(F64(depth) / 100.0))
  expect camera.shows(camera.to_screen(at), if depth < 40 { 1.0 } else { -250.0 })
}

type Side = Int where 150 <= it <= 4_000

// How far a spot is across and down whatever it's in.
data Shares { x: Percent, y: Percent }

// A gesture with a zoom is a pinch whose middle moves.
type Move =
  | drag(from: Shares, to: Shares)
  | gesture(from: Shares, to: Shares, zoom: i8)
  | wheel(at: Shares, zoom: i8)
  | slide(Percent)

fn Shares.of(self, size: Point) -> Point {
  Point { x: size.x * F64(@x) / 100.0, y: size.y * F64(@y) / 100.0 }
}

// The gestures are bunched near the whole storm, where the view has the least room.
fn after(width: Side, height: Side, moves: [Move]) -> Visit {
  size = Point { x: F64(width), y: F64(height) }
  var visit = Visit(World {}, size)
  for move in moves {
    match move {
      :drag(from, to) => visit.gesture(from.of(size), to.of(size), 1.0)
      :gesture(from, to, zoom) =>
        visit.gesture(from.of(size), to.of(size), (F64(zoom) / 100.0).exp())
      :wheel(at, zoom) => visit.gesture(at.of(size), at.of(size), (F64(zoom) / 100.0).exp())
      :slide(depth) => visit.set_depth((F64(depth) / 100.0).powi(3))
    }
  }

  visit
}

// The top left and bottom right of as much of the slice as is on the screen, in pixels.
fn visible_slice(camera: Camera) -> (Point, Point) {
  (top, bottom) =
    (camera.to_screen(Point { y: storm.height }), camera.to_screen(Point { x: storm.width }))
  (
    Point { x: max(top.x, 0.0), y: max(top.y, 0.0) },
    Point { x: min(bottom.x, camera.size.x), y: min(bottom.y, camera.size.y) },
  )
}

// A pixel of the slice, which may be as little as half a pixel from its edge.
fn pixel_in_slice(camera: Camera, shares: Shares) -> Point {
  (top, bottom) = visible_slice(camera)
  rim = Point { x: 0.5, y: 0.5 }
  top + rim + shares.of(bottom - top - rim * 2.0)
}

fn is_under(camera: Camera, spot: Point, pixel: Point) -> Bool {
  (camera.to_screen(spot) - pixel).length() < 0.01
}

test "the wheel keeps any spot of the slice under the pointer, all the way in" (
  width: Side,
  height: Side,
  moves: List<Move>,
  shares: Shares,
) {
  scale = each(1.02, 1.5, 3.3, 400.0)
  var visit = after(width, height, moves)
  pixel = pixel_in_slice(visit.camera, shares)
  spot = visit.camera.to_world(pixel)
  for _ in 0..1_200 {
    visit.gesture(pixel, pixel, scale)
    expect is_under(visit.camera, spot, pixel)
  }

  expect visit.camera.span == closest_span
}

test "a pinch keeps any spot of the slice between her fingers, which move one at a time" (
  width: Side,
  height: Side,
  moves: List<Move>,
  shares: Shares,
  turn: Percent,
) {
  steps = each(1, 10, 30)
  var visit = after(width, height, moves)
  middle = pixel_in_slice(visit.camera, shares)
  spot = visit.camera.to_world(middle)
  angle = tau * F64(turn) / 100.0
  stride = 60.0 / F64(steps)

  // While only one finger has moved, the middle is half a stride to its side. If that's off the
  // picture, then so is the finger.
  aside = middle + Point { x: angle.cos(), y: angle.sin() } * (stride / 2.0)
  if not visit.camera.shows(aside, 0.0) { return }
  for step in 0..steps {
    apart = 40.0 + 2.0 * stride * F64(step)
    visit.gesture(middle, aside, (apart + stride) / apart)
    visit.gesture(aside, middle, (apart + 2.0 * stride) / (apart + stride))
    expect is_under(visit.camera, spot, middle)
  }
}

test "the storm opens whole with the crosshair on the cloud, and the slider stays there" (
  width: Side,
  height: Side,
) {
  var visit = after(width, height, [])
  spot = visit.camera.center
  expect storm.depth_in_cloud(spot) > 500.0
  for tip in [Point { x: 2_000.0 }, Point { x: 24_700.0, y: 14_000.0 }] {
    expect visit.camera.shows(visit.camera.to_screen(tip), 0.0)
  }

  stride = each(1, 40)
  for step in 0..=200 by stride {
    visit.set_depth(F64(step) / 200.0)
    expect is_under(visit.camera, spot, visit.camera.middle())
  }
}

test "a drag moves the storm no further than the hand, and never against it" (
  width: Side,
  height: Side,
  moves: List<Move>,
  right: i8,
  down: i8,
) {
  var visit = after(width, height, moves)
  (from, hand) = (visit.camera.middle(), Point { x: F64(right), y: F64(down) })
  spot = visit.camera.center
  visit.gesture(from, from + hand, 1.0)
  moved = visit.camera.to_screen(spot) - from
  for (went, asked) in [(moved.x, hand.x), (moved.y, hand.y)] {
    expect min(0.0, asked) - 0.01 <= went <= max(0.0, asked) + 0.01
  }
}

test "the slice stays in sight, and zooming all the way out shows the whole storm" (
  width: Side,
  height: Side,
  moves: List<Move>,
) {
  var visit = after(width, height, moves)

  // Only a pinch that carries its spot along as it spreads can take the crosshair off the slice.
  (top, bottom) = visible_slice(visit.camera)
  expect top.x <= bottom.x + 0.01 and top.y <= bottom.y + 0.01
  if not moves.any(move => move is :gesture(_, _, zoom) and zoom > 0) {
    middle = visit.camera.middle()
    expect top.x - 0.01 <= middle.x <= bottom.x + 0.01 and top.y <= middle.y <= bottom.y
  }

  visit.set_depth(0.0)
  for corner in [Point { x: 4_000.0 }, Point { x: 20_000.0, y: 14_000.0 }] {
    expect visit.camera.shows(visit.camera.to_screen(corner), 0.0)
  }
}

test "after zooming in anywhere, zooming all the way out gives the view that it opened on" (
  width: Side,
  height: Side,
  shares: Shares,
  way_out: Shares,
) {
  (scale_in, scale_out) = (each(1.1, 3.3, 1e6), each(0.98, 0.3, 0.0))
  var visit = after(width, height, [])
  first = copy visit.camera
  pixel = pixel_in_slice(first, shares)
  visit.gesture(pixel, pixel, scale_in)
  while visit.camera.span < first.span {
    visit.gesture(way_out.of(first.size), way_out.of(first.size), scale_out)
  }

  expect is_under(visit.camera, first.center, first.middle())
}
