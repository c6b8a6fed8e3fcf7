// The game's colors, and small helpers for drawing with them.
import extra/tui { Color, Frame, Run, Style }
import ./app { Column }

pub data Rgb { red: u8, green: u8, blue: u8 }

pub fn rgb(red: u8, green: u8, blue: u8) -> Rgb { Rgb { red, green, blue } }

pub const night = rgb(18, 20, 26)
pub const paper = rgb(236, 230, 214)
pub const gray = rgb(140, 144, 152)
pub const alarm = rgb(255, 110, 96)

// Each of the ledger's columns has a hue, which is also its tint on the map.
pub table hue(column: Column) -> Rgb {
  0    => rgb(255, 196, 64)
  1    => rgb(255, 140, 170)
  2    => rgb(96, 200, 255)
  else => rgb(140, 224, 130)
}

pub fn Rgb.color(self) -> Color { :rgb(@red, @green, @blue) }

// Returns the color that's `percent` of the way to `other`.
pub fn Rgb.toward(self, other: Rgb, percent: Int) -> Rgb {
  rgb(
    blend(@red, other.red, percent),
    blend(@green, other.green, percent),
    blend(@blue, other.blue, percent),
  )
}

// Returns a hue at its darkest, with all of the gray taken out. One that was only dimmed would be
// rounded to a gray on a terminal with 256 colors.
pub fn Rgb.deepened(self) -> Rgb {
  require @red != @green or @green != @blue

  (low, high) = (min(@red, min(@green, @blue)), max(@red, max(@green, @blue)))
  parts = [@red, @green, @blue].map(part => u8(90 * Int(part - low) / (high - low)))
  rgb(parts[0], parts[1], parts[2])
}

fn blend(from: Int, to: Int, percent: Int) -> u8 { u8(from + (to - from) * percent / 100) }

// The background is always painted, so that the hues can be read on a light terminal too.
pub fn ink(color: Rgb, bold: Bool = false, background: Rgb = night) -> Style {
  Style { color: color.color(), background: background.color(), bold }
}

pub fn run(text: Str, color: Rgb, bold: Bool = false) -> Run {
  Run { text, style: ink(color, bold) }
}

pub fn blank(columns: Size, rows: Size) -> Frame {
  var frame = Frame.new((columns, rows))
  for row in 0..rows { frame.put(0, row, " ".repeat(columns), ink(paper)) }
  frame
}

// Writes text that ends just before column `end`.
pub fn put_right(edit frame: Frame, end: Int, row: Int, text: Str, style: Style) {
  frame.put(end - text.char_count(), row, text, style)
}

// Wraps paragraphs at the frame's right edge, with a blank row after each.
pub fn put_paragraphs(edit frame: Frame, left: Size, top: Size, paragraphs: [Text]) {
  var row = top
  for paragraph in paragraphs {
    for line in tui.wrap([run(paragraph, paper)], frame.columns - left) {
      frame.put_row(left, row, line)
      row += 1
    }

    row += 1
  }
}

// Lists keys and what they do on the bottom row.
pub fn put_keys(edit frame: Frame, keys: [(Str, Str)]) {
  runs = keys.flat_map(((key, action)) => [run(key, paper, bold: true), run(" {action}  ", gray)])
  frame.put_row(1, frame.rows - 1, runs)
}

// The height of a page of text, which with its keys fits in the smallest window.
pub const sheet_rows = 18

// Returns a page with `sheet` in the middle, and the keys at the bottom.
pub fn page_with(sheet: Frame, columns: Size, rows: Size, keys: [(Str, Str)]) -> Frame {
  var frame = blank(columns, rows)
  frame.put_frame((columns - sheet.columns) / 2, (rows - sheet.rows) / 2, sheet)
  put_keys(edit frame, keys)
  frame
}
