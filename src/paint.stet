// The game's colors, the shades that stand for totals, and styles of text in them.
import extra/tui { Color, Run, Style }
import ./app { Column }

pub data Rgb { red: u8, green: u8, blue: u8 }

pub fn rgb(red: u8, green: u8, blue: u8) -> Rgb { Rgb { red, green, blue } }

pub const black = rgb(6, 6, 8)
pub const night = rgb(18, 20, 26)
pub const paper = rgb(236, 230, 214)
pub const gray = rgb(140, 144, 152)
pub const alarm = rgb(255, 110, 96)

// The game has one green, which serves as the spare column's hue and as the color of a delivery.
// Neither stands for the other, so either could be given its own.
const leaf_green = rgb(140, 224, 130)
pub const delivered_green = leaf_green

// Each of the ledger's columns has a hue, which is also its tint on the map.
pub table hue(column: Column) -> Rgb {
  0    => rgb(255, 196, 64)
  1    => rgb(255, 140, 170)
  2    => rgb(96, 200, 255)
  else => leaf_green
}

pub fn Rgb.color(self) -> Color { :rgb(@red, @green, @blue) }

// Returns the color that's `percent` of the way to `other`.
pub fn Rgb.toward(self, other: Rgb, percent: Int) -> Rgb {
  rgb(
    blend(@red, other.red, percent),
    blend(@green, other.green, percent),
    blend(@blue, other.blue, percent),
  )
}

// Returns a hue at its darkest, with all of the gray taken out. One that was only dimmed would be
// rounded to a gray on a terminal with 256 colors.
fn Rgb.deepened(self) -> Rgb {
  require @red != @green or @green != @blue

  (low, high) = (min(@red, min(@green, @blue)), max(@red, max(@green, @blue)))
  parts = [@red, @green, @blue].map(part => u8(90 * Int(part - low) / (high - low)))
  rgb(parts[0], parts[1], parts[2])
}

fn blend(from: Int, to: Int, percent: Int) -> u8 { u8(from + (to - from) * percent / 100) }

// The background is always painted, so that the hues can be read on a light terminal too.
pub fn ink(color: Rgb, bold: Bool = false, background: Rgb = night) -> Style {
  Style { color: color.color(), background: background.color(), bold }
}

pub fn run(text: Str, color: Rgb, bold: Bool = false) -> Run {
  Run { text, style: ink(color, bold) }
}

// A place with none of a fact is gray, so that it can't be mistaken for one with a few.
pub const untinted = rgb(62, 64, 70)

// The shade for a total, beside the largest on the map.
pub fn shade(total: Size, largest: Size, tint: Rgb) -> Rgb {
  if total == 0 { untinted } else { tint.deepened().toward(tint, 100 * total / largest) }
}

// Dark writing on a light shade, and light on a dark one.
pub fn writing_on(background: Rgb) -> Style {
  is_light = 3 * Int(background.red) + 6 * Int(background.green) + background.blue > 1_250
  ink(if is_light { black } else { paper }, background: background)
}
