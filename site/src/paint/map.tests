test "the map has the whole slice on it" {
  corner = Point { x: each(0.0, storm.width), y: each(0.0, storm.height) }
  pixel = on_map(corner, Point { x: 260.0, y: 150.0 })
  expect 0.0 <= pixel.x <= 260.0 and 0.0 <= pixel.y <= 150.0
}
