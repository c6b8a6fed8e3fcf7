// The page where the search happens: the form, the days, the way here, the map and the ledger.
import extra/tui { Frame, Run }
import ./app { App }
import ./household { everyone }
import ./ledger
import ./map
import ./street
import ./paint { alarm, gray, hue, ink, paper, put_right, run }

const header_rows = 2
const footer_rows = 2

// This leaves a space between the longest country name and the widest totals.
const min_ledger_columns = 44
const max_ledger_columns = 62

pub fn draw(app: App, columns: Size, rows: Size) -> Frame {
  var frame = paint.blank(columns, rows)
  draw_form(edit frame)
  draw_days(edit frame, app)
  frame.put_row(1, 1, way_here(app, columns - 2))

  draw_body(edit frame, app)

  frame.put(1, rows - 2, status(app), ink(paper))
  paint.put_keys(edit frame, [
    ("↑↓", "place"),
    ("←→", "tint"),
    ("f", "fact"),
    ("Enter", if app.game.here().level is :street { "knock" } else { "zoom" }),
    ("Esc", "back"),
    ("a", "almanac"),
    ("?", "help"),
    ("q", "quit"),
  ])
  frame
}

// The map and the ledger sit side by side, in the middle of a window that's wider than they need.
fn draw_body(edit frame: Frame, app: App) {
  rows = frame.rows - header_rows - footer_rows
  ledger_columns = (frame.columns * 2 / 5).clamp(min_ledger_columns, max_ledger_columns)
  map_columns = min(frame.columns - ledger_columns - 3, 3 * rows)
  left = (frame.columns - map_columns - 1 - ledger_columns) / 2
  picture = if app.game.here().level is :street {
    street.draw(app, map_columns, rows - 1)
  } else {
    map.draw(app, map_columns, rows - 1)
  }

  frame.put_frame(left, header_rows, picture)
  frame.put_frame(left, header_rows + rows - 1, map.legend(app, map_columns))
  frame.put_frame(left + map_columns + 1, header_rows, ledger.draw(app, ledger_columns, rows))
}

fn draw_form(edit frame: Frame) {
  frame.put_row(1, 0, [
    run("Find ", gray),
    run("a beekeeper", hue(0), bold: true),
    run(", ", gray),
    run("three children", hue(1), bold: true),
    run(" and ", gray),
    run("a houseboat", hue(2), bold: true),
  ])
}

fn draw_days(edit frame: Frame, app: App) {
  left = app.game.days_left()
  color = if app.game.has_days_to_spare() { paper } else { alarm }
  count = "{left.with_noun("day", "days")} left"
  gauge = "●".repeat(left) + "○".repeat(app.game.visited.size)
  has_room = gauge.char_count() <= frame.columns - 66
  put_right(
    edit frame,
    frame.columns - 1,
    0,
    if has_room { "{gauge} {count}" } else { count },
    ink(color, bold: true),
  )
}

// The names of the places from the country down to this one, or as many of the last as fit.
fn way_here(app: App, columns: Size) -> List<Run> {
  here = app.game.here()
  var above = ""
  for outer in reverse app.game.trail[..app.game.address.size] {
    longer = "{outer.name} › {above}"
    if longer.char_count() + here.name.size + 4 > columns {
      above = "… › {above}"
      break
    }

    above = longer
  }

  [run(above, gray), run(here.name, paper, bold: true)]
}

// What the selected part is, and what it would cost to go there.
fn status(app: App) -> Text {
  part = app.selected_part() else return "Nobody lives here."
  is_visited = app.game.has_visited(app.selected)
  if part.level is :door {
    if not is_visited {
      return "{part.name}: knocking here with the form takes a day."
    }

    return "{part.name} has {part.census.groups[0].household.description()}."
  }

  size = "a {part.level.name} of {part.total(everyone).with_noun("household")}"
  cost = if is_visited { "Going in again is free." } else { "Zooming in takes a day." }
  "{part.name} is {size}. {cost}"
}
