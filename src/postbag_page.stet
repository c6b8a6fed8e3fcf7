// A postbag's pages of prose: the briefing before its search, and the report after it.
import extra/tui { Frame }
import ./app { App }
import ./household { everyone }
import ./paint { Rgb, alarm, hue, ink, paper, printed, put_right, written }
import ./solution { Solution }
import ./story_page { days_in_all }

const sheet_columns = 78

// Where the answers begin on the card, after each form's number.
const answers_column = 10

pub fn briefing(app: App, columns: Size, rows: Size) -> Frame {
  var card = blank_card(app, 4)
  for at, form in app.game.forms() {
    card.put(2, 1 + at, "Form {at + 1}", printed)
    card.put(
      answers_column,
      1 + at,
      "{form.trade.phrase}, {form.children.phrase}, {form.home.phrase} and ░▒▒░▒░░",
      written,
    )
  }

  country = app.game.country()
  households = country.total(everyone).with_commas()
  sheet = story("A POSTBAG OF THREE FORMS", paper, card, [
    "Each form matches exactly one of {country.name}'s {households} households. The three live in one county, on three different streets. Deliver them all before the count closes. {days_in_all(app)}",
    "A zoom takes a day, and so does a knock, six zooms down. Going back is free, and what you've paid for is paid for all three forms. Tab takes the next form in hand. A knock delivers whichever form matches, in hand or not.",
    "A 0 for any of a form's facts rules a place out for it. Try places strong in all three and in its smudged animal, which the almanac will help you guess. A paid place shows ✓, or ✗ once nothing untried in it has all three facts.",
  ])

  paint.page_with(sheet, columns, rows, [
    ("Enter", "go to the map"),
    ("a", "almanac"),
    ("q", "quit"),
  ])
}

pub fn report(app: App, columns: Size, rows: Size) -> Frame {
  var card = blank_card(app, 13)
  for form in 0..app.game.forms().size { fill_in(edit card, 2 + 4 * form, app, form) }

  days = "You took {app.game.visited.size} of your {app.game.days_allowed} days. The office clerk, reading the same totals, needs {app.clerks_days} days."
  sheet = if app.game.is_won() {
    story("ALL THREE DELIVERED", hue(3), card, [days])
  } else {
    story("THE COUNT HAS CLOSED", alarm, card, [days])
  }

  paint.page_with(sheet, columns, rows, [("n", "next postbag"), ("q", "quit")])
}

// Writes a form's answers, its address and its day of delivery, in three rows.
fn fill_in(edit card: Frame, row: Int, app: App, form: Size) {
  solution = Solution(app.game, form)
  names = solution.names.reversed()
  card.put(2, row, "Form {form + 1}", printed)
  card.put(answers_column, row, solution.household.description(), written)
  card.put(answers_column, row + 1, "{names[..4].join(", ")},", written)
  card.put(answers_column, row + 2, names[4..].join(", "), written)
  fate = if app.game.delivery_days[form] is some(day) {
    "Delivered on day {day}"
  } else {
    "Not delivered"
  }

  put_right(edit card, sheet_columns - 2, row + 2, fate, printed)
}

fn blank_card(app: App, rows: Size) -> Frame {
  var card = paint.blank_card(sheet_columns, rows)
  card.put(2, 0, "CENSUS OF {app.game.country().name.upper_ascii()}", written)
  put_right(edit card, sheet_columns - 2, 0, "Postbag no. {app.country_number}", printed)
  card
}

// Returns a sheet with a title, and then the card, and then the paragraphs.
fn story(title: Str, color: Rgb, card: Frame, paragraphs: [Text]) -> Frame {
  var sheet = paint.blank(sheet_columns, paint.sheet_rows)
  sheet.put(0, 0, title, ink(color, bold: true))
  sheet.put_frame(0, 2, card)
  paint.put_paragraphs(edit sheet, 0, 3 + card.rows, paragraphs)
  sheet
}
