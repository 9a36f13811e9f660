// The game's colors. The player's water is always blue, whichever spring it's for.
import extra/tui { Color, Style }
import ./lattice { Spring }

// Each part is from 0 to 255.
pub data Tint { red: F64, green: F64, blue: F64 }

pub const night = Tint(11.0, 15.0, 24.0)
pub const chalk = Tint(240.0, 236.0, 222.0)
pub const faint = Tint(150.0, 152.0, 158.0)
pub const alarm = Tint(255.0, 96.0, 84.0)
pub const grass = Tint(104.0, 160.0, 72.0)
pub const dry_crack = Tint(98.0, 92.0, 82.0)
pub const cave_dark = Tint(17.0, 17.0, 20.0)
pub const strata = [Tint(40.0, 37.0, 33.0), Tint(46.0, 42.0, 37.0), Tint(36.0, 34.0, 31.0)]

pub const own_water = Tint(70.0, 200.0, 255.0)
const amber = Tint(255.0, 176.0, 56.0)
const rose = Tint(244.0, 112.0, 184.0)

pub table of_spring(spring: Spring, chosen: Spring) -> Tint {
  :west   | :west   => own_water
  :middle | :middle => own_water
  :east   | :east   => own_water
  :west   | _       => amber
  :middle | :west   => amber
  _       | _       => rose
}

pub fn Tint.new(red: F64, green: F64, blue: F64) -> Tint { Tint { red, green, blue } }

pub fn Tint.toward(self, other: Tint, part: F64) -> Tint {
  Tint(
    @red + (other.red - @red) * part,
    @green + (other.green - @green) * part,
    @blue + (other.blue - @blue) * part,
  )
}

pub fn Tint.color(self) -> Color { :rgb(channel(@red), channel(@green), channel(@blue)) }

fn channel(level: F64) -> u8 { u8(level.to_int_clamped(0, 255)) }

pub fn Tint.style(self, background: Tint = night, bold: Bool = false) -> Style {
  Style { color: @color(), background: background.color(), bold }
}
