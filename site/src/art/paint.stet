// The drum's paint, by which a piece can be recognized wherever it turns up.
import ../rules/drum { SquareId }
import ../rules/square { worn_through }

pub data Color { red: Int, green: Int, blue: Int }

const blue = Color { red: 52, green: 112, blue: 178 }
const yellow = Color { red: 226, green: 172, blue: 52 }
const green = Color { red: 44, green: 134, blue: 104 }
const red = Color { red: 200, green: 66, blue: 54 }
const bare_steel = Color { red: 150, green: 162, blue: 172 }
const rust = Color { red: 124, green: 74, blue: 44 }

fn Color.toward(self, other: Color, percent: Int) -> Color {
  Color {
    red: @red + (other.red - @red) * percent / 100,
    green: @green + (other.green - @green) * percent / 100,
    blue: @blue + (other.blue - @blue) * percent / 100,
  }
}

pub fn Color.is_light(self) -> Bool { @red * 3 + @green * 6 + @blue > 1300 }

table coat(id: SquareId) -> Color {
  0..=23  => blue
  24..=47 => yellow
  48..=71 => green
  72..=83 => red
  else    => bare_steel
}

// No two neighbors have weathered quite alike.
pub fn original(id: SquareId) -> Color {
  weathering = id * id * 7 % 11
  coat(id).toward(rust, if drum.zone_of(id) == :rust { 55 + weathering * 2 } else { weathering })
}

// Paint gives way to rust as a square wears.
pub fn worn(id: SquareId, thickness: Int) -> Color {
  at_first = drum.zone_of(id).thickness
  original(id).toward(rust, min(85, 75 * (at_first - thickness) / (at_first - worn_through)))
}

expect worn(72, 1200) == original(72)
expect worn(0, 300) == Color { red: 106, green: 84, blue: 78 }
