// How quickly specks fall, grow and shrink. The formulas are simple fits to textbook values, with
// radii in millimeters and speeds in meters a second.
import ./air { Air }
import ./ice { Texture, Thickness }

// The storm moves on in ticks of this many seconds, however it's being watched.
pub const tick_seconds = 2

pub fn drop_fall_speed(radius: F64) -> F64 {
  9.6 * radius * radius / (0.02 + 0.62 * radius + 0.82 * radius * radius)
}

// `frost_share` is how much of the radius is feathery frost, which falls like a parachute.
pub fn ice_fall_speed(radius: F64, frost_share: F64) -> F64 {
  solid = 6.2 * radius * radius / (0.05 + radius * radius.sqrt())
  feathery = min(solid, 1.1)
  solid + (feathery - solid) * frost_share * frost_share
}

// A droplet grows by condensation at first, and later by sweeping up others as it falls.
pub fn drop_growth(radius: F64, air: Air) -> Thickness {
  condensed = 0.0016 / (radius + 0.02)
  per_tick(condensed + swept_up(drop_fall_speed(radius), air))
}

// A large drop dries faster than its size suggests, since it falls through a wind of its own.
pub fn evaporation(radius: F64, air: Air) -> Thickness {
  per_tick(F64(100 - air.humidity) * (0.002 / (radius + 0.03) + 0.004))
}

pub fn ice_growth(texture: Texture, radius: F64, fall_speed: F64, air: Air) -> Thickness {
  per_tick(match texture {
    :frost => 1.6 / (1.0 + radius * radius)
    // Trapped air makes cloudy ice bulkier than the water that it's made from.
    :cloudy => 0.4 + 1.5 * swept_up(fall_speed, air)
    :clear | :frozen_drop | :refrozen => 0.2 + 0.9 * swept_up(fall_speed, air)
  })
}

// Ice melts faster in humid air, where evaporation can't cool it.
pub fn melting(radius: F64, air: Air) -> Thickness {
  dampness = 0.5 + F64(air.humidity) / 200.0
  per_tick(1.9 * air.celsius() * dampness / (radius + 0.2).sqrt().sqrt())
}

// The micrometers a second that a ball gains by catching the droplets in its way.
fn swept_up(fall_speed: F64, air: Air) -> F64 { air.grams_of_water() * fall_speed / 4.0 }

fn per_tick(micrometers_a_second: F64) -> Thickness {
  (micrometers_a_second * 1000.0 * F64(tick_seconds)).to_int_clamped(1, 1_000_000)
}
