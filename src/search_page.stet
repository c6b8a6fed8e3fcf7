// The page where the search happens: the form, the days, the way here, the map and the ledger.
import extra/tui { Frame, Run }
import ./app { App }
import ./household { Form, everyone }
import ./layout { put_right }
import ./ledger
import ./map
import ./street
import ./paint { alarm, delivered_green, gray, hue, ink, paper, run }

const header_rows = 2
const footer_rows = 2
const postbag_columns = 21

// This leaves a space between the longest country name and the widest totals.
const min_ledger_columns = 44
const max_ledger_columns = 62

// The top line keeps room for the longest form, which is the usual one, so that the dots don't come
// and go with the form in hand. Beside the dots it also has a gap, the count and two margins.
const longest_form_columns = "Find a beekeeper, three children and a houseboat".size
const gap_columns = 3
const count_columns = " 99 days left".size
const columns_beside_dots = 1 + longest_form_columns + gap_columns + count_columns + 1

pub fn draw(app: App, columns: Size, rows: Size) -> Frame {
  var frame = layout.blank(columns, rows)
  draw_form(edit frame, app.form())
  draw_days(edit frame, app)
  if app.mode is :postbag {
    frame.put_row(1, 1, way_here(app, columns - 3 - postbag_columns))
    frame.put_row(columns - postbag_columns, 1, postbag(app))
  } else {
    frame.put_row(1, 1, way_here(app, columns - 2))
  }

  draw_body(edit frame, app)

  frame.put_row(1, rows - 2, [status(app)])
  layout.put_keys(edit frame, [
    ("↑↓", "place"),
    ("←→", "tint"),
    ("f", "fact"),
    ("Enter", if app.game.here().level is :street { "knock" } else { "zoom" }),
    ("Esc", "back"),
    ("a", "almanac"),
    ("?", "help"),
    ("q", "quit"),
  ])
  frame
}

// The map and the ledger sit side by side, in the middle of a window that's wider than they need.
fn draw_body(edit frame: Frame, app: App) {
  rows = frame.rows - header_rows - footer_rows
  ledger_columns = (frame.columns * 2 / 5).clamp(min_ledger_columns, max_ledger_columns)
  map_columns = min(frame.columns - ledger_columns - 3, 3 * rows)
  left = (frame.columns - map_columns - 1 - ledger_columns) / 2
  picture = if app.game.here().level is :street {
    street.draw(app, map_columns, rows - 1)
  } else {
    map.draw(app, map_columns, rows - 1)
  }

  frame.put_frame(left, header_rows, picture)
  frame.put_frame(left, header_rows + rows - 1, map.legend(app, map_columns))
  frame.put_frame(left + map_columns + 1, header_rows, ledger.draw(app, ledger_columns, rows))
}

fn draw_form(edit frame: Frame, form: Form) {
  frame.put_row(1, 0, [
    run("Find ", gray),
    run(form.trade.phrase, hue(0), bold: true),
    run(", ", gray),
    run(form.children.phrase, hue(1), bold: true),
    run(" and ", gray),
    run(form.home.phrase, hue(2), bold: true),
  ])
}

// The forms' numbers, with brackets around the one in hand and a tick on each that's delivered.
fn postbag(app: App) -> List<Run> {
  forms = List.filled_by(app.game.forms().size, form => {
    if form == app.in_hand {
      run(" [{form + 1}]", paper, bold: true)
    } else if app.game.is_delivered(form) {
      run(" ✓{form + 1} ", delivered_green)
    } else {
      run("  {form + 1} ", gray)
    }
  })

  [run("Tab", paper, bold: true), run(" form", gray)] + forms
}

fn draw_days(edit frame: Frame, app: App) {
  left = app.game.days_left()
  outlook = app.game.outlook()
  color = if outlook is :days_to_spare { paper } else { alarm }
  warning = if outlook is :too_few { ", too few" } else { "" }
  count = "{left.with_noun("day", "days")} left{warning}"
  gauge = "●".repeat(left) + "○".repeat(app.game.visited.size)
  has_room = gauge.char_count() + warning.size <= frame.columns - columns_beside_dots
  put_right(
    edit frame,
    frame.columns - 1,
    0,
    if has_room { "{gauge} {count}" } else { count },
    ink(color, bold: true),
  )
}

// The names of the places from the country down to this one, or as many of the last as fit.
fn way_here(app: App, columns: Size) -> List<Run> {
  here = app.game.here()
  var above = ""
  for outer in reverse app.game.trail[..app.game.address.size] {
    longer = "{outer.name} › {above}"
    if longer.char_count() + here.name.size + 4 > columns {
      above = "… › {above}"
      break
    }

    above = longer
  }

  [run(above, gray), run(here.name, paper, bold: true)]
}

// What the selected part is, and what it would cost to go there.
fn status(app: App) -> Run {
  part = app.selected_part() else return run("Nobody lives here.", paper)
  is_visited = app.game.has_visited(app.selected)
  if part.level is :door {
    if not is_visited {
      return run("{part.name}: knocking here with the form takes a day.", paper)
    }

    for at, form in app.game.forms() {
      if part.total(form.query()) > 0 and app.game.delivery_days[at] is some(day) {
        who = "{form.trade.phrase} with {form.home.phrase}"
        return run(
          "Form {at + 1} was delivered to {part.name}, {who}, on day {day}.",
          delivered_green,
        )
      }
    }

    return run("{part.name} has {part.census.groups[0].household.description()}.", paper)
  }

  size = "a {part.level.name} of {part.total(everyone).with_noun("household")}"
  cost = if is_visited { "Going in again is free." } else { "Zooming in takes a day." }
  run("{part.name} is {size}. {cost}", paper)
}
