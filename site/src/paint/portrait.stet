// Pictures of cloud, worked out a pixel at a time, once, when the page opens.
import ../rules/curves { blend, hill, ramp }
import ../rules/point { Point }
import ../rules/storm
import ./color { Color, byte, rgb }
import ./grid { Grid }

// There are four bytes for each pixel, from the top left.
pub data Bitmap { width: Int, height: Int, bytes: List<u8> = [] }

fn Bitmap.add(edit self, color: Color, opacity: F64) {
  @bytes.push(byte(color.red))
  @bytes.push(byte(color.green))
  @bytes.push(byte(color.blue))
  @bytes.push(byte(opacity * 255.0))
}

const meters_per_pixel = 20.0
const outline_step = 200.0
const sunlit = rgb(255.0, 240.0, 222.0)
const sunset = rgb(247.0, 186.0, 150.0)
const shadow = rgb(92.0, 104.0, 146.0)
const gloom = rgb(27.0, 33.0, 55.0)

data Sculptor { outline: Grid, billows: Grid, swells: Grid }

// The whole slice, lit by a low sun in the west. Its inside is dim, so that the specks show up.
pub fn storm_cloud() -> Bitmap {
  outline = Grid(136, 80, (x, y) => rounded_depth(Point { x, y } * outline_step))
  sculptor = Sculptor { outline, billows: grid.billows(), swells: grid.swells() }
  var bitmap = Bitmap { width: 1300, height: 750 }
  for row in 0..bitmap.height {
    for column in 0..bitmap.width {
      at = Point { x: F64(column), y: F64(bitmap.height - row) } * meters_per_pixel
      (color, opacity) = sculptor.pixel(at)
      bitmap.add(color, opacity)
    }
  }

  bitmap
}

// The storm's own outline has corners, which this averages away.
fn rounded_depth(at: Point) -> F64 {
  offsets = List.filled_by(9, i => Point { x: F64(i % 3 - 1) * 380.0, y: F64(i / 3 - 1) * 160.0 })
  offsets.map(offset => storm.depth_in_cloud(at + offset)).sum() / 9.0 + 120.0
}

fn Sculptor.depth(self, at: Point) -> F64 { @outline.at(at.x / outline_step, at.y / outline_step) }

// How many meters the cloud bulges out here. The tower boils, and the anvil is combed into streaks.
fn Sculptor.bulge(self, at: Point) -> F64 {
  x = at.x + 200.0 * @swells.at(at.x / 31.0, at.y / 31.0)
  y = at.y + 200.0 * @swells.at(at.y / 29.0 + 90.0, at.x / 29.0)
  boiling = 1_250.0 * @billows.at(x / 70.0, y / 64.0)
    + 470.0 * @billows.at((x + y * 0.5) / 31.0, (y - x * 0.5 + 20_000.0) / 31.0)
    + 150.0 * @billows.at(x / 11.0, y / 10.0 + 40.0)
    + 45.0 * @billows.at((x + y) / 6.3, (y - x + 30_000.0) / 6.3)
    - 1_500.0
  combed = 300.0 * @swells.at(x / 110.0, y / 21.0) + 70.0 * @swells.at(x / 40.0, y / 6.0) - 185.0
  in_anvil = ramp(at.y, 7_500.0, 11_000.0) * ramp((at.x - 9_700.0).abs(), 2_500.0, 7_000.0)
  blend(boiling, combed + boiling * 0.3, in_anvil) * blend(0.25, 1.0, ramp(at.y, 1_500.0, 3_200.0))
}

fn Sculptor.pixel(self, at: Point) -> (Color, F64) {
  rain = @rain(at)
  if @depth(at) < -600.0 { return (gloom, rain) }
  bulge = @bulge(at)
  depth = @depth(at) + bulge
  softness =
    110.0 + 600.0 * ramp((at.x - 11_000.0).abs(), 4_000.0, 13_000.0) * ramp(at.y, 6_000.0, 9_000.0)
  cover = ramp(depth, -softness * 0.3, softness + 200.0 * ramp(at.y, 2_200.0, 1_500.0))
  opacity = cover + rain * (1.0 - cover)
  (gloom.mix(@color(at, bulge, depth), cover / max(opacity, 0.001)), opacity)
}

fn Sculptor.color(self, at: Point, bulge: F64, depth: F64) -> Color {
  facing_sun = (bulge - @bulge(at + Point { x: -60.0, y: 70.0 })) / 92.0
  cloud_before_sun = @depth(Point { x: max(0.0, at.x - 700.0), y: min(at.y + 750.0, storm.height) })
  daylight = ramp(cloud_before_sun + bulge * 0.4, 2_300.0, -500.0) * ramp(at.y, 900.0, 4_200.0)
  relief = 0.56 + 0.44 * (0.6 * facing_sun + bulge / 1_300.0).tanh()
  unlit = gloom.mix(shadow, (0.12 + 0.72 * ramp(at.y, 500.0, 13_000.0)) * (0.55 + 0.6 * relief))
  light = sunset.mix(sunlit, ramp(at.y, 2_000.0, 12_000.0) * relief)
  rim = 0.22 * ramp(depth, 1_100.0, 0.0) * ramp(at.y, 1_500.0, 5_000.0)
  unlit.mix(light, ((daylight + rim) * (0.3 + 0.9 * relief)).clamp(0.0, 1.0))
}

// How thickly the curtain of rain hangs here.
fn Sculptor.rain(self, at: Point) -> F64 {
  if at.y > 2_400.0 { return 0.0 }
  x = at.x + at.y * 0.4
  streaks =
    0.65 + 0.25 * @swells.at(x / 12.0, at.y / 200.0) + 0.1 * @swells.at(x / 2.5, at.y / 90.0)
  min(1.0, 1.5 * hill(x, 8_300.0, 3_100.0)) * streaks * ramp(at.y, 2_400.0, 1_700.0) * 0.9
}

// A tile of thin mist, which repeats without a seam.
pub fn mist() -> Bitmap {
  swells = grid.swells()
  var bitmap = Bitmap { width: grid.noise_size, height: grid.noise_size }
  for at in 0..bitmap.width * bitmap.height {
    (x, y) = (F64(at % bitmap.width), F64(at / bitmap.width))
    thickness = 0.55 * swells.at(x, y)
      + 0.3 * swells.at(y * 2.0 + 11.0, x * 2.0 + 50.0)
      + 0.15 * swells.at(x * 5.0 + 7.0, y * 5.0 + 99.0)
    bitmap.add(rgb(170.0, 195.0, 235.0), ramp(thickness, 0.25, 0.95))
  }

  bitmap
}
