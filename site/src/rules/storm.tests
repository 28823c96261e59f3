import ./places { Place }
import ./point { Point }
import ./words

type Across = Int where 0 <= it <= 26_000
type Up = Int where 0 <= it <= 15_000

test "air rises in the tower and sinks behind it" {
  expect opening_storm.wind(Point { x: 9_500.0, y: 7_000.0 }).y > 25.0
  expect opening_storm.wind(Point { x: 6_400.0, y: 2_500.0 }).y < -8.0
}

test "air comes in low from the east, and leaves along the anvil" {
  expect opening_storm.wind(Point { x: 18_000.0, y: 1_200.0 }).x < -10.0
  expect opening_storm.wind(Point { x: 18_000.0, y: 11_000.0 }).x > 10.0
}

test "no wind blows through the ground" (storm: Storm, x: Across) {
  expect storm.wind(Point { x: F64(x) }).y == 0.0
}

test "the freezing level is at 4 km, higher in the updraft and lower in the downdraft" {
  expect opening_storm.freezing_level(22_000.0) is some(far) and far.is_near(4_000.0, 1.0)
  expect opening_storm.freezing_level(10_000.0) is some(high) and high > 4_400.0
  expect opening_storm.freezing_level(6_200.0) is some(low) and low < 3_600.0
}

test "it's warm everywhere under the freezing level, and freezing over it" (
  storm: Storm,
  x: Across,
  y: Up,
) {
  temperature = storm.air(Point { x: F64(x), y: F64(y) }).temperature
  match storm.freezing_level(F64(x)) {
    some(level) => {
      expect level >= 0.0 and storm.air(Point { x: F64(x), y: level }).temperature == 0
      if F64(y) < level - 20.0 { expect temperature > 0 }
      if F64(y) > level + 20.0 { expect temperature < 0 }
    }
    none => expect temperature <= 0
  }
}

test "liquid water is found only in cloud, and never below -38 °C" (
  storm: Storm,
  x: Across,
  y: Up,
) {
  here = storm.air(Point { x: F64(x), y: F64(y) })
  if here.water > 0 { expect here.is_saturated() and here.temperature > -380 }
}

test "each setting scales what it names, and leaves the rest alone" (
  storm: Storm,
  x: Across,
  y: Up,
) {
  at = Point { x: F64(x), y: F64(y) }
  expect storm.wind(at) == opening_storm.wind(at) * [0.5, 1.0, 1.5][Int(storm.updraft)]
  colder = [24.0, 12.0, 0.0][Int(storm.season)] * max(0.0, 12_500.0 - at.y) / 12_500.0
  expect storm.celsius(at).is_near(opening_storm.celsius(at) - colder, 1e-9)
  expect storm.air(at).humidity == opening_storm.air(at).humidity

  // Both amounts are rounded down, to a milligram.
  moist = F64(Storm { ..opening_storm, season: storm.season }.air(at).water)
  expect F64(storm.air(at).water).is_near(moist * [0.5, 1.0, 1.5][Int(storm.water)], 1.5)
}

test "the rising air reads differently in each storm" {
  (storm, readings) = each(
    (opening_storm, "−7 °C, Rising 28 m/s, 4.3 g/m³ water"),
    (
      Storm { updraft: :weak, water: :lean, season: :spring },
      "−13 °C, Rising 14 m/s, 2.1 g/m³ water",
    ),
    (
      Storm { updraft: :violent, water: :rich, season: :summer },
      "−7 °C, Rising 41 m/s, 6.4 g/m³ water",
    ),
  )
  (air, wind) = (storm.air(Place.updraft.at()), storm.wind(Place.updraft.at()))
  expect "{words.temperature(air.temperature)}, {words.climb(wind)}, {words.moisture(air)}"
    == readings
}

const winter = Storm { ..opening_storm, season: :winter }

test "in winter the freezing level is low, and meets the ground beside the sinking air" {
  // The air is 0 °C, to the nearest tenth, from 780 m. It's exactly that at 4 / 0.00508 meters.
  expect [770.0, 780.0].map(y => winter.air(Point { x: 22_000.0, y }).temperature) == [1, 0]
  expect winter.freezing_level(22_000.0) is some(far) and far.is_near(787.4, 0.1)
  expect winter.air(Point { x: 6_900.0 }).temperature == -10
  expect winter.freezing_level(6_900.0) is none
  [west, east] = winter.freezing_lines(0.0, width, 40) else panic("it's in two parts")
  expect west.last() is some(end) and end.y == 0.0 and 6_100.0 < end.x < 6_300.0
  expect east.first() is some(start) and start.y == 0.0 and 7_500.0 < start.x < 7_700.0
  expect winter.freezing_lines(6_500.0, 7_000.0, 60).is_empty()
}

test "the freezing level's line is never underground" (storm: Storm, west: Across, across: Across) {
  for line in storm.freezing_lines(F64(west), F64(west + across), 60) {
    expect line.all(at => at.y >= 0.0 and storm.celsius(at).abs() < 0.1)
  }
}

test "the freezing level is found even where it's just above the ground" {
  expect winter.freezing_level(6_165.5) is some(low) and 0.0 < low < 10.0
  for x in 5_000..9_000 {
    y = winter.freezing_level(F64(x)) else continue
    expect y >= 0.0 and winter.celsius(Point { x: F64(x), y }).abs() < 0.001
  }
}
