// The colors that the fabric can take, and the six shades that critics sort them into.
import json { Json }

const degrees_per_shade = 60

// The shades go round a wheel in this order, so ruby is next to gold.
pub table Shade | label: Str  | red: F64 | green: F64 | blue: F64 {
  gold          | "gold"      | 250.0    | 190.0      | 40.0
  emerald       | "emerald"   | 30.0     | 190.0      | 85.0
  turquoise     | "turquoise" | 25.0     | 205.0      | 220.0
  sapphire      | "sapphire"  | 45.0     | 95.0       | 245.0
  violet        | "violet"    | 170.0    | 70.0       | 235.0
  ruby          | "ruby"      | 238.0    | 40.0       | 85.0
}

pub Shade is Json

pub type Hue = Int where 0 <= it < 360
pub type Percent = Int where 0 <= it <= 100

// The hue is a place on the wheel. A shine of 50 is the pure color, with shadow below and glint
// above.
pub data Color { hue: Hue, shine: Percent = 50 }

pub fn Color.shade(self) -> Shade { Shade.all[@hue / degrees_per_shade] }

// The color in the middle of this shade's part of the wheel.
pub fn Shade.color(self) -> Color {
  claim result.shade() == self

  Color { hue: Int(self) * degrees_per_shade + degrees_per_shade / 2 }
}

pub fn Shade.is_next_to(self, other: Shade) -> Bool { (Int(self) - Int(other)).abs() is 1 | 5 }

// Red, green and blue, each from 0 to 255.
pub fn Color.rgb(self) -> (Int, Int, Int) {
  own = @shade()
  offset = @hue % degrees_per_shade - degrees_per_shade / 2
  neighbor = Shade.all[(Int(own) + (if offset < 0 { -1 } else { 1 })).floor_mod(Shade.all.size)]

  // Squaring keeps the blend to a shade's edges, so that a color looks like the shade it counts as.
  blend = (F64(offset) / F64(degrees_per_shade / 2)).powi(2) / 2.0
  (
    lit(own.red + (neighbor.red - own.red) * blend, @shine),
    lit(own.green + (neighbor.green - own.green) * blend, @shine),
    lit(own.blue + (neighbor.blue - own.blue) * blend, @shine),
  )
}

fn lit(channel: F64, shine: Percent) -> Int {
  change = F64(shine - 50) / 100.0
  room = if change < 0.0 { channel } else { 255.0 - channel }
  (channel + room * change).round().to_int_clamped(0, 255)
}

pub fn Color.css(self) -> Text {
  (red, green, blue) = @rgb()
  "rgb({red} {green} {blue})"
}
