// Colors that can be mixed. Each channel runs from 0 to 255.
pub data Color { red: F64, green: F64, blue: F64 }
pub Color is vector

// Reads a color such as "#e58c94".
pub fn Color.new(hex: Str) -> Color {
  value = hex.strip_prefix("#")?.parse_digits(16) else panic("that isn't a color")
  Color { red: F64(value >> 16), green: F64((value >> 8) & 255), blue: F64(value & 255) }
}

pub fn Color.mix(self, other: Color, share: F64) -> Color { self + (other - self) * share }

// A browser reads this form several times faster than "rgb(…)", and a frame has thousands.
pub fn Color.css(self, opacity: F64 = 1.0) -> Text {
  "#{channel(@red)}{channel(@green)}{channel(@blue)}{channel(opacity * 255.0)}"
}

const hex_bytes = List.filled_by(256, byte => byte.hex(2))

fn channel(value: F64) -> Str { hex_bytes[(value + 0.5).to_int_clamped(0, 255)] }

expect Color("#ff8000").css() == "#ff8000ff"
expect Color("#000000").mix(Color("#6400c8"), 0.25).css(opacity: 0.5) == "#19003280"
