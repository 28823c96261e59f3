// The wind, temperature and moisture at each point of one slice through a steady thunderstorm.
// Warm air flows in low from the east, rises in a leaning tower, and spreads east as the anvil.
// Cold air sinks behind the tower, where the rain and hail come down.
import ./air { Air }
import ./curves { blend, hill, ramp }
import ./point { Point }

pub const width = 26_000.0
pub const height = 15_000.0
pub const cloud_base = 1_500.0

// `scale` multiplies every wind.
pub table Updraft | label: Str | scale: F64 {
  weak            | "Weak"     | 0.5
  strong          | "Strong"   | 1.0
  violent         | "Violent"  | 1.5
}

// `scale` multiplies the liquid water.
pub table CloudWater | label: Str | scale: F64 {
  lean               | "Lean"     | 0.5
  moist              | "Moist"    | 1.0
  rich               | "Rich"     | 1.5
}

// `cooling` is how many degrees colder than in summer it is at the ground.
pub table Season | label: Str | cooling: F64 {
  winter         | "Winter"   | 24.0
  spring         | "Spring"   | 12.0
  summer         | "Summer"   | 0.0
}

// All storms have the same cloud and the same humidity.
pub data Storm { updraft: Updraft, water: CloudWater, season: Season }

// The storm that the page opens on.
pub const opening_storm = Storm { updraft: :strong, water: :moist, season: :summer }

pub fn Storm.name(self) -> Text { "{@updraft.label}, {@water.label}, {@season.label}" }

const ground_celsius = 28.0
const cooling_per_meter = 0.007
const tropopause = 12_500.0
const updraft_reach = 2_900.0
const downdraft_reach = 2_100.0

// Whether this is at or past the slice's ground, its top or one of its sides.
pub fn is_outside(at: Point) -> Bool {
  at.x <= 0.0 or at.x >= width or at.y <= 0.0 or at.y >= height
}

// The middle of the updraft at this height. It leans west, and then bends back under the anvil.
pub fn updraft_x(y: F64) -> F64 {
  11_600.0 - 2_600.0 * ramp(y, -1_000.0, 9_000.0) + 900.0 * ramp(y, 8_000.0, 14_000.0)
}

pub fn downdraft_x(y: F64) -> F64 { 6_900.0 - 0.16 * y }

// Air flows along the lines on which this is level, so it never piles up or appears from nowhere.
// It's in square meters a second.
fn stream(x: F64, y: F64) -> F64 {
  lift = ramp(y, -2_500.0, 6_500.0) * ramp(y, 0.0, 1_200.0) * ramp(y, 13_800.0, 8_000.0)
  across = ramp(x - updraft_x(y), -updraft_reach, updraft_reach)
  sink = min(y / 1_400.0, 1.0) * (2.0 - min(y / 1_400.0, 1.0)) * ramp(y, 8_500.0, 2_500.0)
  behind = ramp(x - downdraft_x(y), -downdraft_reach, downdraft_reach)
  115_000.0 * lift * (across - 0.24) - 28_000.0 * sink * (behind - 0.75)
}

// In meters a second.
pub fn Storm.wind(self, at: Point) -> Point {
  here = stream(at.x, at.y)
  Point { x: here - stream(at.x, at.y + 1.0), y: stream(at.x + 1.0, at.y) - here } * @updraft.scale
}

// About how many meters inside the cloud this is. It's negative outside.
pub fn depth_in_cloud(at: Point) -> F64 {
  middle = updraft_x(at.y) - 700.0 + 1_400.0 * ramp(at.y, 1_500.0, 6_500.0)
  half_width =
    5_400.0 - 950.0 * hill(at.y, 7_800.0, 5_200.0) + 230.0 * (at.y / 480.0 + at.x / 3_000.0).sin()
  dome = 13_600.0 - at.y - (at.x - 9_600.0).powi(2) / 7_000.0
  tower = min(half_width - (at.x - middle).abs(), dome)
  min(at.y - cloud_base, merged(merged(tower, depth_in_anvil(at)), depth_in_flank(at)))
}

// The larger of two depths, with the crease between their shapes filled in.
fn merged(a: F64, b: F64) -> F64 {
  max(a, b) + max(0.0, 1_400.0 - (a - b).abs()).powi(2) / 5_600.0
}

// The anvil is flat on top, where the stratosphere stops it, and thins toward both ends.
fn depth_in_anvil(at: Point) -> F64 {
  east = max(0.0, (at.x - 11_500.0) / 13_500.0)
  west = max(0.0, (7_000.0 - at.x) / 5_000.0)
  underside = 6_600.0 + 5_300.0 * east.pow(0.6) + 5_600.0 * west.sqrt()
  min(at.y - underside, 12_700.0 - 600.0 * (east + west) - at.y)
}

// A bank of younger cloud leans on the tower's east side, over the inflow.
fn depth_in_flank(at: Point) -> F64 {
  4_300.0 - (Point { x: (at.x - 12_800.0) * 0.85, y: (at.y - 1_900.0) * 0.9 }).length()
}

// The updraft is warmer than the air around it, and the downdraft is colder. The season's cold
// fades with height.
fn Storm.celsius(self, at: Point) -> F64 {
  y = at.y.clamp(0.0, tropopause)
  warmth = 5.0 * in_updraft(at) * hill(at.y, 6_000.0, 7_000.0)
  chill = 5.0 * in_downdraft(at)
  ground_celsius - cooling_per_meter * y + warmth - chill - @season.cooling * (1.0 - y / tropopause)
}

// The height at which the air is 0 °C. It's none where the air is freezing right down to the
// ground.
pub fn Storm.freezing_level(self, x: F64) -> F64? {
  if @celsius(Point { x }) <= 0.0 { return none }
  lapse = cooling_per_meter - @season.cooling / tropopause
  var y = (ground_celsius - @season.cooling) / lapse

  // A guess can overshoot into the ground, where the temperature would give it no way back.
  for _ in 0..8 { y = max(0.0, y + @celsius(Point { x, y }) / lapse) }
  y
}

// The freezing level from west to east, in this many steps. It breaks off where it meets the
// ground.
pub fn Storm.freezing_lines(self, west: F64, east: F64, steps: Size) -> List<List<Point>> {
  var lines = List<List<Point>>(), line = List<Point>()
  var before = Point { x: west }
  for step in 0..=steps {
    ground = Point { x: blend(west, east, F64(step) / F64(steps)) }
    (was, now) = (@celsius(before), @celsius(ground))
    if (was > 0.0) != (now > 0.0) { line.push(before.toward(ground, was / (was - now))) }
    if @freezing_level(ground.x) is some(y) {
      line.push(Point { ..ground, y })
    } else if not line.is_empty() {
      lines.push(replace(edit line, []))
    }

    before = ground
  }

  if not line.is_empty() { lines.push(line) }
  lines
}

pub fn Storm.air(self, at: Point) -> Air {
  degrees = @celsius(at)
  depth = depth_in_cloud(at)
  water = if depth < 0.0 { 0.0 } else { grams_of_water(at, degrees) * ramp(depth, -200.0, 700.0) }
  Air {
    temperature: (degrees * 10.0).round().to_int_clamped(-1000, 600),
    humidity: if depth < 0.0 { humidity_outside(at, -depth) } else { 100 },
    water: (water * @water.scale * 1000.0).to_int_clamped(0, 10_000),
  }
}

fn humidity_outside(at: Point, distance: F64) -> Int {
  far_away = blend(70.0, 35.0, ramp(at.y, 0.0, 7_000.0))
  blend(99.0, far_away, ramp(distance, 0.0, 1_500.0)).round().to_int_clamped(0, 99)
}

// Rising air sheds water as it cools, so there's most in the updraft, in richer and poorer pockets.
// By -38 °C it has all frozen.
fn grams_of_water(at: Point, degrees: F64) -> F64 {
  pockets = 1.0 + 0.4 * (at.y / 330.0 + at.x / 1_500.0).sin() * (at.x / 620.0).cos()
  supply = (0.7 + 3.0 * in_updraft(at)) * (1.0 - 0.7 * in_downdraft(at))
  supply * pockets * ramp(at.y, 300.0, 4_500.0) * ramp(degrees, -38.0, -22.0)
}

fn in_updraft(at: Point) -> F64 { hill(at.x, updraft_x(at.y), updraft_reach * 1.2) }

fn in_downdraft(at: Point) -> F64 {
  hill(at.x, downdraft_x(at.y), downdraft_reach * 1.2) * ramp(at.y, 7_500.0, 2_500.0)
}
