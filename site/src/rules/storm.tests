import ./point { Point }

type Across = Int where 0 <= it <= 26_000
type Up = Int where 0 <= it <= 15_000

test "air rises in the tower and sinks behind it" {
  expect wind(Point { x: 9_500.0, y: 7_000.0 }).y > 25.0
  expect wind(Point { x: 6_400.0, y: 2_500.0 }).y < -8.0
}

test "air comes in low from the east, and leaves along the anvil" {
  expect wind(Point { x: 18_000.0, y: 1_200.0 }).x < -10.0
  expect wind(Point { x: 18_000.0, y: 11_000.0 }).x > 10.0
}

test "no wind blows through the ground" (x: Across) { expect wind(Point { x: F64(x) }).y == 0.0 }

test "the freezing level is at 4 km, higher in the updraft and lower in the downdraft" {
  expect freezing_level(22_000.0).is_near(4_000.0, 1.0)
  expect freezing_level(10_000.0) > 4_400.0
  expect freezing_level(6_200.0) < 3_600.0
}

test "it's warm everywhere under the freezing level, and freezing over it" (x: Across, y: Up) {
  level = freezing_level(F64(x))
  temperature = air(Point { x: F64(x), y: F64(y) }).temperature
  if F64(y) < level - 20.0 { expect temperature > 0 }
  if F64(y) > level + 20.0 { expect temperature < 0 }
}

test "liquid water is found only in cloud, and never below -38 °C" (x: Across, y: Up) {
  here = air(Point { x: F64(x), y: F64(y) })
  if here.water > 0 { expect here.is_saturated() and here.temperature > -380 }
}
