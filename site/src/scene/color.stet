// Colors that can be blended. Each part is from 0 to 255.
pub data Color { red: F64, green: F64, blue: F64 }
pub Color is vector

pub fn hex(code: u32) -> Color {
  Color { red: F64(code >> 16), green: F64((code >> 8) & 255), blue: F64(code & 255) }
}

pub fn Color.mixed(self, other: Color, share: F64) -> Color {
  self + (other - self) * share.clamp(0.0, 1.0)
}

pub fn Color.css(self, opacity: F64 = 1.0) -> Text {
  (red, green, blue) =
    (@red.to_int_clamped(0, 255), @green.to_int_clamped(0, 255), @blue.to_int_clamped(0, 255))
  "rgba({red},{green},{blue},{opacity})"
}
