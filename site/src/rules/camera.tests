import ./storm

const desk = Point { x: 1000.0, y: 800.0 }
const in_the_tower = Point { x: 10_000.0, y: 6_000.0 }

pub const screen = Point { x: 900.0, y: 800.0 }

// The tests of what a close-up shows use this too.
pub fn looking_at(place: Point, span: F64, size: Point = screen) -> Camera {
  var camera = Camera(size)
  camera.pin(place, camera.middle(), span)
  camera
}

type Percent = Int where 0 <= it <= 100

test "the first view has the ground, the tower and its top, on a desk and on a phone" {
  camera = Camera(each(desk, Point { x: 390.0, y: 460.0 }, Point { x: 2200.0, y: 700.0 }))
  for corner in [Point { x: 4_000.0 }, Point { x: 20_000.0, y: 14_000.0 }] {
    expect camera.shows(camera.to_screen(corner), 0.0)
  }
}

test "a pinned point stays under its pixel, all the way down to a droplet" (depth: Percent) {
  var camera = Camera(desk)
  pixel = Point { x: 450.0, y: 420.0 }
  camera.pin(in_the_tower, pixel, camera.span_at(0.05 + F64(depth) * 0.0095))
  expect (camera.to_screen(in_the_tower) - pixel).length() < 0.01
  expect (camera.to_world(pixel) - in_the_tower).length() < camera.span / 1000.0
}

test "up in the storm is up on the screen" {
  camera = looking_at(in_the_tower, 800.0, size: desk)
  expect camera.to_screen(Point { x: 10_030.0, y: 6_100.0 }) == Point { x: 530.0, y: 300.0 }
}

test "the view can't be dragged off the storm or zoomed past its limits" (x: i32, y: i32, to: i16) {
  camera = looking_at(Point { x: F64(x), y: F64(y) }, F64(to), size: desk)
  expect 0.0 <= camera.depth() <= 1.0
  expect 0.0 <= camera.center.x <= storm.width and 0.0 < camera.center.y < storm.height
}

test "every edge of the slice can be seen at any zoom, and plainly close up" (depth: Percent) {
  at = Point { x: storm.width * each(0.0, 0.5, 1.0), y: storm.height * each(0.0, 0.5, 1.0) }
  var camera = Camera(desk)
  camera.pin(at, camera.middle(), camera.span_at(F64(depth) / 100.0))
  expect camera.shows(camera.to_screen(at), if depth < 40 { 1.0 } else { -250.0 })
}
