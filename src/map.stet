// The map: each part's shape, tinted by its total of the chosen fact and labeled with it.
import vectors { vec2 }
import extra/tui { Frame, Style }
import ./app { App }
import ./chart { Cell }
import ./layout
import ./paint { Rgb, black, gray, hue, ink, paper, rgb, run, shade, untinted, writing_on }

const sea = rgb(20, 34, 56)
const beyond = rgb(32, 34, 40)
const border = black

// Each of the terminal's cells shows two pixels, one above the other.
data Pixel { color: Rgb, is_line: Bool = false }

pub fn draw(app: App, columns: Size, rows: Size) -> Frame {
  var frame = layout.blank(columns, rows)
  totals = app.tinted_totals()
  largest = totals.max() else panic("only a street can have no parts")
  shades = totals.map(total => shade(total, largest, hue(app.column())))
  for row in 0..rows {
    for column in 0..columns {
      upper = pixel(app, shades, (column, 2 * row), (columns, 2 * rows))
      lower = pixel(app, shades, (column, 2 * row + 1), (columns, 2 * rows))
      put_pixels(edit frame, column, row, upper, lower)
    }
  }

  for at, label in labels(app, totals, columns, rows) {
    if at == app.selected {
      draw_label(edit frame, label, Style { ..ink(paper, bold: true), reverse: true })
    } else {
      draw_label(edit frame, label, writing_on(shades[at]))
    }
  }

  frame
}

fn pixel(app: App, shades: [Rgb], at: (Int, Int), size: (Int, Int)) -> Pixel {
  (x, y) = at
  cell = cell_under(app, x, y, size)
  east = cell_under(app, x + 1, y, size)
  south = cell_under(app, x, y + 1, size)

  // A line is drawn on the pixel to the west or north of a change, so neighbors share one.
  if cell != east or cell != south {
    sides = [cell, east, south]
    if sides.has(:part(u8(app.selected))) { return Pixel { color: paper, is_line: true } }
    if sides.any(side => side is :part(_)) { return Pixel { color: border, is_line: true } }
  }

  color = match cell {
    :sea => sea
    :beyond => beyond
    :part(number) => shades[number]
  }

  Pixel { color }
}

fn cell_under(app: App, x: Int, y: Int, size: (Int, Int)) -> Cell {
  app.chart.at(vec2(F64(x) / F64(size.0), F64(y) / F64(size.1)))
}

// Lines are drawn as characters and shades as backgrounds, so the shapes survive without color.
fn put_pixels(edit frame: Frame, column: Int, row: Int, upper: Pixel, lower: Pixel) {
  if upper == lower {
    frame.put(
      column,
      row,
      if upper.is_line { "█" } else { " " },
      ink(upper.color, background: upper.color),
    )
  } else if lower.is_line {
    frame.put(column, row, "▄", ink(lower.color, background: upper.color))
  } else {
    frame.put(column, row, "▀", ink(upper.color, background: lower.color))
  }
}

// A part's name above its total, with the position of its top left corner.
data Label { name: Text, total: Text, column: Int, row: Int }

fn Label.width(self) -> Size { max(@name.char_count(), @total.size) }

// Labels on the same row need a gap, or two totals would read as one.
fn Label.touches(self, other: Label) -> Bool {
  (@row - other.row).abs() < 2
    and @column <= other.column + other.width()
    and other.column <= @column + @width()
}

// Puts each label as near to its part's center as the earlier labels allow, with the middle of each
// line on that part.
fn labels(app: App, totals: [Size], columns: Size, rows: Size) -> List<Label> {
  var placed = List<Label>()
  for at, part in app.game.parts {
    // A small map only has room for a name's initial, which no other part has.
    title = if columns >= 56 { part.name[..] } else { part.name.first_bytes(1) }
    name = "{app.mark(at)}{title}"
    label = Label { name, total: totals[at].with_commas(), column: 0, row: 0 }
    center = app.chart.centers[at]
    column = (center.x * F64(columns)).to_int_clamped(0, columns) - label.width() / 2
    row = (center.y * F64(rows) - 0.5).to_int_clamped(0, rows)
    spots = nudges.map(((right, down)) => Label {
      ..label,
      column: (column + right).clamp(0, columns - label.width()),
      row: (row + down).clamp(0, rows - 2),
    })

    best = spots.min_by(spot => {
      // A label is four pixels tall. In a part that's too thin for that, the inner two come first.
      x = spot.column + (spot.width() - 1) / 2
      astray = List.filled_by(4, down => {
        cell_under(app, x, 2 * spot.row + down, (columns, 2 * rows)) != :part(u8(at))
      })

      (placed.count(other => spot.touches(other)), astray[1] or astray[2], astray[0] or astray[3])
    })

    placed.push(best else panic("there are nudges"))
  }

  placed
}

// The steps by which a label may be moved, the shortest first. A row is as tall as two columns.
const nudges: List<(Int, Int)> = List
  .filled_by(13 * 7, at => (at % 13 - 6, at / 13 - 3))
  .sorted_by(((right, down)) => right * right + 4 * down * down)

fn draw_label(edit frame: Frame, label: Label, style: Style) {
  for offset, line in [label.name, label.total] {
    indent = (label.width() - line.char_count()) / 2
    if style.reverse {
      frame.put(label.column, label.row + offset, " ".repeat(label.width()), style)
    }

    frame.put(label.column + indent, label.row + offset, line, style)
  }
}

// Says what the tint stands for, in one row.
pub fn legend(app: App, columns: Size) -> Frame {
  var frame = layout.blank(columns, 1)
  tint = hue(app.column())
  steps = List.filled_by(5, step => run("█", shade(step + 1, 5, tint)))
  labels = [
    run("{app.tint().title()}  ", tint, bold: true),
    run("█", untinted),
    run(" none ", gray),
  ]
  frame.put_row(0, 0, labels + steps + [run(" most", gray)])
  frame
}
