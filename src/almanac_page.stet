// The almanac: how each animal goes with the form's facts, and a way to tint the map by one.
import extra/tui { Frame, Style }
import ./almanac
import ./app { App }
import ./household { Animal }
import ./layout
import ./paint { gray, hue, ink, night, paper, run }

const heading_row = 5

pub fn draw(app: App, selected: Animal, columns: Size, rows: Size) -> Frame {
  var sheet = layout.blank(76, layout.sheet_rows)
  form = if app.mode is :plain { "the form" } else { "form {app.in_hand + 1}" }
  sheet.put(
    0,
    0,
    "The Almanac of {app.game.country().name}: who keeps what",
    ink(paper, bold: true),
  )
  sheet.put(
    0,
    2,
    "The animal on {form} is smudged, but it's one that goes with all three of",
    ink(paper),
  )
  sheet.put(0, 3, "the facts that you can read. ×2.0 means twice as common as usual.", ink(paper))
  for column, given in app.form().facts() {
    sheet.put(left_of(column), heading_row, "with {given.title()}", ink(hue(column), bold: true))
  }

  for entry in almanac.entries(app.game.country().census, app.form()) {
    draw_entry(edit sheet, entry, entry.animal == selected)
  }

  var keys: List<(Str, Str)> = [
    ("↑↓", "animal"),
    ("Enter", "tint the map by it"),
    ("Esc", "back"),
    ("q", "quit"),
  ]
  if app.mode is :postbag { keys.insert(2, ("Tab", "next form")) }
  layout.page_with(sheet, columns, rows, keys)
}

fn left_of(column: Int) -> Int { 13 + 21 * column }

fn draw_entry(edit sheet: Frame, entry: almanac.Entry, is_selected: Bool) {
  row = heading_row + 2 + 2 * Int(entry.animal)
  sheet.put(0, row, " {entry.animal.title} ", Style { ..ink(paper), reverse: is_selected })
  for column, tenths in entry.lifts {
    color = if tenths > 10 { hue(column) } else { night.toward(gray, 75) }
    figure = run("×{tenths / 10}.{tenths % 10} ", color, bold: tenths > 10)
    sheet.put_row(left_of(column), row, [figure, run("━".repeat(tenths / 2), color)])
  }
}
