// Each part runs from 0 to 255.
pub data Color { red: F64, green: F64, blue: F64 }
pub Color is vector

pub fn rgb(red: F64, green: F64, blue: F64) -> Color { Color { red, green, blue } }

// It marks whatever she's following or pointing at. style.css has the same color as --amber.
pub const amber = rgb(255.0, 184.0, 112.0)

pub fn Color.mix(self, other: Color, share: F64) -> Color { self + (other - self) * share }

pub fn Color.css(self, opacity: F64 = 1.0) -> Text {
  "rgb({byte(@red)} {byte(@green)} {byte(@blue)} / {opacity.to_fixed(3)})"
}

pub fn byte(part: F64) -> u8 { u8(part.to_int_clamped(0, 255)) }
