// The papers that the players fold with.
import json { Json }
import ../rules/position { Player }

pub data Color { red: F64, green: F64, blue: F64 }
pub Color is vector

pub const white = hex("#fffdf8")
pub const ink = hex("#2b2530")

pub fn hex(css: Str) -> Color {
  code = css[1..].parse_digits(16) else panic("a color is written as #rrggbb")
  Color { red: F64(code >> 16), green: F64((code >> 8) & 255), blue: F64(code & 255) }
}

pub fn Color.mixed(self, other: Color, share: F64) -> Color { self + (other - self) * share }

// Shade takes more blue than red, which keeps paper looking warm.
pub fn Color.shaded(self, depth: F64) -> Color {
  Color {
    red: @red * (1.0 - depth * 0.8),
    green: @green * (1.0 - depth),
    blue: @blue * (1.0 - depth * 1.15),
  }
}

pub fn Color.css(self, opacity: F64 = 1.0) -> Text {
  "rgb({@red.round()} {@green.round()} {@blue.round()} / {opacity})"
}

pub table Paper | title: Str | css: Literal {
  coral         | "Coral"    | "#e8553a"
  indigo        | "Indigo"   | "#2f4b9e"
  amber         | "Amber"    | "#d6850a"
  teal          | "Teal"     | "#0d6b70"
  rose          | "Rose"     | "#e2608f"
  pine          | "Pine"     | "#275c3a"
}

pub fn Paper.color(self) -> Color { hex(@css) }

// Each pair has a light paper and a dark one, so that they differ by more than hue.
pub table Papers | first: Paper | second: Paper {
  sunset         | :coral       | :indigo
  kingfisher     | :amber       | :teal
  blossom        | :rose        | :pine
}

pub Papers is Json

pub fn Papers.of_player(self, player: Player) -> Paper {
  if player == :first { @first } else { @second }
}
