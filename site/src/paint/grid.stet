// Numbers on a grid that repeats, which can be read smoothly between its points. Looking up noise
// in one of these is far quicker than working it out for each pixel.
import ../rules/curves { blend, chance, scramble, ramp }

pub type Grid { columns: Int, rows: Int, values: List<F64> }

pub fn Grid.new(columns: Int, rows: Int, value: fn(F64, F64) -> F64) -> Grid {
  values = List.filled_by(columns * rows, at => value(F64(at % columns), F64(at / columns)))
  Grid { columns, rows, values }
}

// Neither number may be negative.
pub fn Grid.at(self, x: F64, y: F64) -> F64 {
  (across, up) = (x - x.floor(), y - y.floor())
  left = x.to_int_clamped(0, 1_000_000) % @columns
  low = y.to_int_clamped(0, 1_000_000) % @rows
  (right, high) = ((left + 1) % @columns, (low + 1) % @rows)
  below = blend(@values[low * @columns + left], @values[low * @columns + right], across)
  above = blend(@values[high * @columns + left], @values[high * @columns + right], across)
  blend(below, above, up)
}

pub const noise_size = 256

// Both kinds of noise have this many bumps along each side, so a bump is 32 points across.
const bumps = 8

// Domes that crowd together like a cauliflower, from 0 in the creases to 1 on top.
pub fn billows() -> Grid {
  Grid(noise_size, noise_size, (x, y) => {
    var nearest = 1.0
    for step in 0..9 {
      column = (x / 32.0).floor() + F64(step % 3 - 1)
      row = (y / 32.0).floor() + F64(step / 3 - 1)
      seed = bump_seed(column, row)
      (dx, dy) = (column + chance(seed, 1) - x / 32.0, row + chance(seed, 2) - y / 32.0)
      nearest = min(nearest, dx * dx + dy * dy)
    }

    1.0 - nearest
  })
}

// Gentle hills and hollows, from 0 to 1.
pub fn swells() -> Grid {
  Grid(noise_size, noise_size, (x, y) => {
    (column, row) = ((x / 32.0).floor(), (y / 32.0).floor())
    across = ramp(x / 32.0, column, column + 1.0)
    below = blend(bump_height(column, row), bump_height(column + 1.0, row), across)
    above = blend(bump_height(column, row + 1.0), bump_height(column + 1.0, row + 1.0), across)
    blend(below, above, ramp(y / 32.0, row, row + 1.0))
  })
}

fn bump_height(column: F64, row: F64) -> F64 { chance(bump_seed(column, row), 3) }

fn bump_seed(column: F64, row: F64) -> Int {
  scramble(column.to_int_clamped().floor_mod(bumps), row.to_int_clamped().floor_mod(bumps))
}
