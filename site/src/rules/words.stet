// Numbers as the page says them.
import ./air { Air }
import ./point { Point }

// Two figures, or three for hundreds, in a unit that suits the length.
pub fn length(meters: F64) -> Text {
  (unit, size) = unit_for(meters)
  amount = meters / size
  if amount < 9.95 { "{amount.to_fixed(1)} {unit}" } else { "{amount.to_fixed(0)} {unit}" }
}

// Each limit is just under a round number, so that nothing is rounded up to "1000 m".
fn unit_for(meters: F64) -> (Literal, F64) {
  if meters >= 999.5 { return ("km", 1e3) }
  if meters >= 0.995 { return ("m", 1.0) }
  if meters >= 0.0995 { return ("cm", 1e-2) }
  if meters >= 0.0009995 { return ("mm", 1e-3) }
  if meters >= 0.0000009995 { ("µm", 1e-6) } else { ("nm", 1e-9) }
}

pub fn height(meters: F64) -> Text {
  if meters < 995.0 {
    "{(max(0.0, meters) / 10.0).round().to_int_clamped() * 10} m"
  } else {
    "{(meters / 1000.0).to_fixed(1)} km"
  }
}

// Near freezing the tenths matter, since they decide whether ice melts.
pub fn temperature(tenths: Int) -> Text {
  sign = if tenths < 0 { "−" } else { "" }
  size = tenths.abs()
  if 0 < size < 10 { "{sign}0.{size} °C" } else { "{sign}{(size + 5) / 10} °C" }
}

pub fn moisture(air: Air) -> Text {
  if not air.is_saturated() { return "{air.humidity}% humidity" }
  if air.water == 0 { return "Vapor only" }
  if air.water < 50 { "Trace of water" } else { "{air.grams_of_water().to_fixed(1)} g/m³ water" }
}

pub fn minutes(seconds: Int) -> Text { "{seconds / 60}:{(seconds % 60).zero_pad(2)}" }

pub fn climb(velocity: Point) -> Text {
  speed = velocity.y.abs().round().to_int_clamped()
  if speed == 0 {
    "Level"
  } else if velocity.y > 0.0 {
    "Rising {speed} m/s"
  } else {
    "Sinking {speed} m/s"
  }
}

// The longest length of 1, 2 or 5 and some zeros that's no more than this, and its label.
pub fn scale_bar(most_meters: F64) -> (F64, Text) {
  power = (10.0).pow(most_meters.log10().floor())
  meters = power * ([5.0, 2.0].first_where(step => step * power <= most_meters) else 1.0)
  (meters, length(meters).replace(".0", ""))
}

expect length(0.000012) == "12 µm" and length(0.00342) == "3.4 mm" and length(0.0284) == "28 mm"
expect length(0.00099996) == "1.0 mm" and length(0.00000025) == "250 nm" and length(0.3) == "30 cm"
expect height(0.0) == "0 m" and height(436.0) == "440 m" and height(6_240.0) == "6.2 km"
expect temperature(-126) == "−13 °C" and temperature(0) == "0 °C" and temperature(4) == "0.4 °C"
expect minutes(605) == "10:05"
expect climb(Point { y: -7.6 }) == "Sinking 8 m/s" and climb(Point { x: 9.0, y: 0.2 }) == "Level"
expect scale_bar(3_100.0) == (2_000.0, "2 km") and scale_bar(0.000_07).1 == "50 µm"
