import ../rules/point { mix }

// Each part runs from 0 to 255.
pub data Color { red: F64, green: F64, blue: F64 }

pub fn rgb(red: F64, green: F64, blue: F64) -> Color { Color { red, green, blue } }

pub fn Color.toward(self, other: Color, share: F64) -> Color {
  rgb(mix(@red, other.red, share), mix(@green, other.green, share), mix(@blue, other.blue, share))
}

pub fn Color.scaled(self, factor: F64) -> Color {
  rgb(@red * factor, @green * factor, @blue * factor)
}

// How something of this color looks in colored light.
pub fn Color.under(self, light: Color) -> Color {
  rgb(@red * light.red, @green * light.green, @blue * light.blue).scaled(1.0 / 255.0)
}

pub fn Color.css(self) -> Text { "rgb({@red.round()} {@green.round()} {@blue.round()})" }
