// Colors as numbers from 0 to 255, for mixing and for writing straight into a picture.

pub data Color { red: F64, green: F64, blue: F64, opacity: F64 }

pub fn Color.new(hex: u32, opacity: F64 = 1.0) -> Color {
  Color { red: F64(hex >> 16), green: F64((hex >> 8) & 255), blue: F64(hex & 255), opacity }
}

pub const clear = Color(0, opacity: 0.0)

pub fn Color.brightened(self, factor: F64) -> Color {
  Color { red: @red * factor, green: @green * factor, blue: @blue * factor, opacity: @opacity }
}

pub fn Color.toward(self, other: Color, share: F64) -> Color {
  Color {
    red: @red + (other.red - @red) * share,
    green: @green + (other.green - @green) * share,
    blue: @blue + (other.blue - @blue) * share,
    opacity: @opacity + (other.opacity - @opacity) * share,
  }
}

pub fn Color.css(self) -> Text {
  "rgb({byte(@red)} {byte(@green)} {byte(@blue)} / {@opacity.to_fixed(3)})"
}

pub fn Color.write(self, edit pixels: [u8], index: Int) {
  pixels[4 * index] = byte(@red)
  pixels[4 * index + 1] = byte(@green)
  pixels[4 * index + 2] = byte(@blue)
  pixels[4 * index + 3] = byte(@opacity * 255.0)
}

fn byte(level: F64) -> u8 { u8(level.to_int_clamped(0, 255)) }

expect Color(0x204060).toward(Color(0x406080, opacity: 0.0), 0.5).css() == "rgb(48 80 112 / 0.500)"
expect Color(0x80c000).brightened(1.5).css() == "rgb(192 255 0 / 1.000)"
