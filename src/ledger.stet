// The table beside the map: a row of totals for each part, and their sum at the bottom.
import extra/tui { Frame, Style }
import ./app { App }
import ./household { Fact }
import ./layout { put_right }
import ./paint { gray, hue, ink, night, paper }
import ./place { level_below }

// The headings and their rule, and then a rule and the sum.
const fixed_rows = 4

// Which parts are listed, and how many rows each one gets.
data Listing { first: Size, end: Size, pitch: Size }

fn Listing.row_of(self, part: Size) -> Int { 2 + (part - @first) * @pitch }

fn Listing.sum_row(self) -> Int { @row_of(@end) + 1 }

// Each part gets a second row for its bars if there's room. A long street scrolls.
fn listing(part_count: Size, selected: Size, rows: Size) -> Listing {
  if 2 * part_count <= rows { return Listing { first: 0, end: part_count, pitch: 2 } }
  shown = min(part_count, rows)
  first = (selected - shown / 2).clamp(0, part_count - shown)
  Listing { first, end: first + shown, pitch: 1 }
}

pub fn draw(app: App, columns: Size, rows: Size) -> Frame {
  var frame = layout.blank(columns, rows)
  listed = listing(app.game.parts.size, app.selected, rows - fixed_rows)
  draw_names(edit frame, app, listed)

  var end = columns
  for column, fact in reverse app.columns() {
    widest = app.game.here().total(fact.query()).with_commas().size
    width = max(widest, columns / 7)
    draw_totals(edit frame, app, listed, fact, column, end, width)
    end -= width + 1
  }

  frame
}

fn draw_names(edit frame: Frame, app: App, listed: Listing) {
  here = app.game.here()
  level = level_below(here.level)
  frame.put(2, 0, app.game.parts.size.with_noun(level.name, level.plural), ink(gray))
  draw_rule(edit frame, 1, if listed.first > 0 { " ↑ more " } else { "" })
  for at in listed.first..listed.end {
    frame.put(0, listed.row_of(at), app.mark(at), ink(gray))
    style = ink(if app.game.has_visited(at) { gray } else { paper })
    name = " {app.game.parts[at].name} "
    frame.put(1, listed.row_of(at), name, Style { ..style, reverse: at == app.selected })
  }

  has_more = listed.end < app.game.parts.size
  draw_rule(edit frame, listed.sum_row() - 1, if has_more { " ↓ more " } else { "" })
  frame.put(2, listed.sum_row(), here.name, ink(paper, bold: true))
}

fn draw_rule(edit frame: Frame, row: Int, note: Str) {
  frame.put(0, row, "─".repeat(frame.columns), ink(night.toward(gray, 50)))
  frame.put(1, row, note, ink(gray))
}

// Draws one fact's column, which ends just before `end`.
fn draw_totals(
  edit frame: Frame,
  app: App,
  listed: Listing,
  fact: Fact,
  column: Int,
  end: Int,
  width: Int,
) {
  is_tint = column == app.column()
  put_right(edit frame, end, 0, fact.heading(), Style {
    ..ink(hue(column), bold: true),
    reverse: is_tint,
  })

  totals = app.game.parts.map(part => part.total(fact.query()))
  for at in listed.first..listed.end {
    row = listed.row_of(at)
    style = if totals[at] == 0 {
      ink(night.toward(gray, 70))
    } else {
      ink(paper, bold: at == app.selected)
    }

    put_right(edit frame, end, row, totals[at].with_commas(), style)
    if listed.pitch > 1 and totals[at] > 0 {
      largest = totals.max() else panic("this part is in the list")
      color = night.toward(hue(column), if is_tint { 100 } else { 65 })
      put_right(
        edit frame,
        end,
        row + 1,
        "▔".repeat((totals[at] * width).ceil_div(largest)),
        ink(color),
      )
    }
  }

  sum = app.game.here().total(fact.query())
  put_right(edit frame, end, listed.sum_row(), sum.with_commas(), ink(hue(column), bold: true))
}
