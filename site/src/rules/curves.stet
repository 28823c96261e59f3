// Small smooth functions, from which the storm and its pictures are shaped.

pub fn blend(from: F64, to: F64, share: F64) -> F64 { from + (to - from) * share }

// Eases from 0 to 1 as x goes from `from` to `to`, which may be in either order.
pub fn ramp(x: F64, from: F64, to: F64) -> F64 {
  share = ((x - from) / (to - from)).clamp(0.0, 1.0)
  share * share * (3.0 - 2.0 * share)
}

// A hill that's 1 high at `center`, and ends `reach` away on each side.
pub fn hill(x: F64, center: F64, reach: F64) -> F64 { ramp((x - center).abs(), reach, 0.0) }

// Mixes two numbers into a third that looks random, and is always the same.
pub fn scramble(a: Int, b: Int) -> Int { Int(stir(stir(u32.wrap(a)) +% u32.wrap(b))) }

// Like `scramble`, but from 0 up to 1.
pub fn chance(a: Int, b: Int) -> F64 { F64(scramble(a, b)) / 4294967296.0 }

// Wanders smoothly between -1 and 1, with a new turn for each whole step of `time`.
pub fn wander(seed: Int, time: F64) -> F64 {
  step = time.floor().to_int_clamped()
  eased = ramp(time - time.floor(), 0.0, 1.0)
  blend(chance(seed, step), chance(seed, step + 1), eased) * 2.0 - 1.0
}

// This is Chris Wellons's lowbias32 hash.
fn stir(number: u32) -> u32 {
  first = (number ^ (number >> 16)) *% 0x7feb352d
  second = (first ^ (first >> 15)) *% 0x846ca68b
  second ^ (second >> 16)
}
