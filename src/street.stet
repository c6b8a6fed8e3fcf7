// The map of a street: a little house for each door, lit if it has the chosen fact.
import extra/tui { Frame, Style }
import ./app { App }
import ./layout
import ./paint { hue, ink, night, paper, shade, writing_on }

// The room for one house, with the gaps beside and below it.
const plot_columns = 5
const plot_rows = 3

// The numbers run down the page as they do in the ledger. A long street is shown a page at a time.
pub fn draw(app: App, columns: Size, rows: Size) -> Frame {
  var frame = layout.blank(columns, rows)
  per_column = rows / plot_rows
  per_page = per_column * (columns / plot_columns)
  first = app.selected / per_page * per_page
  totals = app.tinted_totals()
  shown = min(per_page, totals.size - first)
  margin = (columns - shown.ceil_div(per_column) * plot_columns) / 2
  for at in 0..shown {
    corner = (margin + at / per_column * plot_columns, 1 + at % per_column * plot_rows)
    draw_house(edit frame, app, first + at, totals[first + at], corner)
  }

  frame
}

fn draw_house(edit frame: Frame, app: App, door: Size, total: Size, corner: (Int, Int)) {
  (column, row) = corner
  walls = shade(total, 1, hue(app.column()))
  number = "{door + 1}".pad_start(3) + if app.game.has_visited(door) { "✓" } else { " " }
  if door == app.selected {
    frame.put(column, row, "▟██▙", ink(paper))
    frame.put(column, row + 1, number, Style { ..writing_on(walls), bold: true, underline: true })
  } else {
    frame.put(column, row, "▟██▙", ink(walls.toward(night, 35)))
    frame.put(column, row + 1, number, writing_on(walls))
  }
}
