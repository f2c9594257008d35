// The kinds of bead that a jar can hold, and how alike two of them look.

pub type Finish = clear | opaque | pearly | metallic

pub table Color | label: Str  | red: Int | green: Int | blue: Int | finish: Finish {
  ruby          | "Ruby"      | 206      | 24         | 56        | :clear
  coral         | "Coral"     | 247      | 112        | 92        | :opaque
  amber         | "Amber"     | 240      | 142        | 22        | :clear
  gold          | "Gold"      | 222      | 174        | 66        | :metallic
  lemon         | "Lemon"     | 248      | 224        | 72        | :opaque
  peridot       | "Peridot"   | 156      | 208        | 58        | :clear
  emerald       | "Emerald"   | 14       | 158        | 92        | :clear
  seafoam       | "Seafoam"   | 150      | 224        | 196       | :pearly
  turquoise     | "Turquoise" | 36       | 190        | 196       | :opaque
  sky           | "Sky"       | 112      | 186        | 246       | :clear
  cobalt        | "Cobalt"    | 40       | 84         | 226       | :clear
  lavender      | "Lavender"  | 186      | 164        | 240       | :pearly
  amethyst      | "Amethyst"  | 140      | 66         | 204       | :clear
  fuchsia       | "Fuchsia"   | 222      | 48         | 150       | :clear
  rose          | "Rose"      | 248      | 164        | 188       | :pearly
  pearl         | "Pearl"     | 244      | 238        | 226       | :pearly
  silver        | "Silver"    | 184      | 192        | 202       | :metallic
  copper        | "Copper"    | 190      | 106        | 62        | :metallic
  smoke         | "Smoke"     | 112      | 108        | 116       | :clear
  jet           | "Jet"       | 30       | 28         | 36        | :opaque
}

pub const narrowest = 2
pub const widest = 12

// A bead's diameter, in millimeters.
pub type Width = Int where narrowest <= it <= widest

pub data Bead { color: Color, width: Width }

pub fn Bead.name(self) -> Text { "{@color.label} {@width} mm" }

// Beads are listed in rainbow order, and from small to large within a color.
pub fn Bead.rank(self) -> (Int, Int) { (Int(@color), @width) }

pub fn Bead.radius(self) -> F64 { F64(@width) / 2.0 }

// A millimeter of size is about as noticeable as this much of `Color.distance`.
const distance_per_millimeter = 55.0

// How noticeable it would be if one bead took the other's place. It's 0 for the same bead.
pub fn Bead.difference(self, other: Bead) -> F64 {
  @color.distance(other.color) + distance_per_millimeter * F64((@width - other.width).abs())
}

// The weights follow the eye, which is most sensitive to green.
fn Color.distance(self, other: Color) -> F64 {
  (red, green, blue) = (@red - other.red, @green - other.green, @blue - other.blue)
  F64(3 * red * red + 4 * green * green + 2 * blue * blue).sqrt()
}

// The red, green and blue for CSS, mixed toward white by a `light` of up to 1, or black down to -1.
pub fn Color.tinted(self, light: F64) -> Text {
  target = if light > 0.0 { 255.0 } else { 0.0 }
  [@red, @green, @blue]
    .map(part => (F64(part) + (target - F64(part)) * light.abs()).to_fixed(0))
    .join(" ")
}
