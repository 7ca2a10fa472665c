import colors

// Red, green and blue, with a byte for each, as in 0xff8800.
pub type Color = Int where 0 <= it <= 0xffffff

pub fn from_bytes(red: u8, green: u8, blue: u8) -> Color {
  Int(red) * 0x10000 + Int(green) * 0x100 + blue
}

pub fn to_css(color: Color) -> Text { "#{color.hex(6)}" }

// Markup's styles take only this type.
pub fn for_style(color: Color) -> colors.Color {
  colors.rgb(u8(color / 0x10000), u8.wrap(color / 0x100), u8.wrap(color))
}

pub fn from_css(text: Str) -> Color? {
  if text.size != 7 { return none }
  Color.of(try (try text.strip_prefix("#")).parse_digits(16))
}

expect to_css(0x00ff08) == "#00ff08"
expect from_css("#00ff08") == 0x00ff08
expect from_css("#fff") is none and from_css("tomatos") is none
