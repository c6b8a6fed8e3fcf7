// A plain game's pages of prose: the briefing before a search, and the report after it.
import extra/tui { Frame }
import ./app { App }
import ./household { everyone }
import ./paint { Rgb, alarm, hue, ink, paper, printed, written }
import ./place { Level }
import ./solution { Solution }

const card_columns = 30
const prose_columns = 45

const smudged_address: List<Text> = ["░▒░ ▒▒░░▒░ ░▒░", "▒░░▒▒░░░ ░▒▒░▒░░░", "░░▒░▒░  ░ ░░", " ░ ░"]

pub fn briefing(app: App, columns: Size, rows: Size) -> Frame {
  country = app.game.country()
  households = country.total(everyone).with_commas()
  var sheet = story("ONE HOUSEHOLD IN MILLIONS", paper, [
    "This form lost its address. Exactly one of {country.name}'s {households} households matches it. Deliver it before the count closes. {days_in_all(app)}",
    "Zooming into a place takes a day, and divides its totals among smaller places. It's six zooms to a street, and a day to knock on a door. Going back is free. A place that you've paid for shows ✓, or ✗ once nothing untried in it has all three facts.",
    "A 0 for any of the three facts rules a place out. Of the rest, try the one that's strong in all of them and in the household's animal, which the almanac will help you guess.",
  ])

  sheet.put_frame(0, 0, form_card(app, "░▒▒░▒░░", smudged_address))
  paint.page_with(sheet, columns, rows, [
    ("Enter", "go to the map"),
    ("a", "almanac"),
    ("q", "quit"),
  ])
}

// The sentence that gives the deadline, in a postbag's briefing too.
pub fn days_in_all(app: App) -> Text {
  allowed = app.game.days_allowed
  if app.chosen_days is some(chosen) and chosen < allowed {
    "You have {allowed} days, as {chosen} are too few for the clerk."
  } else {
    "You have {allowed} days in all."
  }
}

pub fn report(app: App, columns: Size, rows: Size) -> Frame {
  solution = Solution(app.game, 0)
  animal = solution.household.animal.phrase
  days_taken = app.game.visited.size
  clerk = "The office clerk, reading the same totals, needs {app.clerks_days} days."
  var sheet = if app.game.is_won() {
    story("DELIVERED", hue(3), [
      "Three children race down the gangplank, followed by {animal}. Their mother lifts her veil, and signs the form with a sticky thumb.",
      "You took {days_taken} of your {app.game.days_allowed} days. {clerk}",
      "Everyone in {app.game.country().name} has been counted.",
    ])
  } else {
    story("THE COUNT HAS CLOSED", alarm, [
      "The address turns up a week later, stuck to the lid of a honey jar.",
      how_close(app, solution),
      clerk,
    ])
  }

  address = solution.names.reversed().chunks(2).map(names => names.join(", "))
  sheet.put_frame(0, 0, form_card(app, animal, address))
  paint.page_with(sheet, columns, rows, [("n", "next country"), ("q", "quit")])
}

// Names the smallest place on the right trail that the player zoomed into.
fn how_close(app: App, solution: Solution) -> Text {
  for depth in reverse 1..=solution.street.size {
    if app.game.visited.any(address => address == solution.street[..depth]) {
      return "You got as far as the right {Level.all[depth].name}, {solution.names[depth - 1]}."
    }
  }

  "You never tried the right province, {solution.names[0]}."
}

// Returns a sheet with a title and paragraphs, and room for the form on their left.
fn story(title: Str, color: Rgb, paragraphs: [Text]) -> Frame {
  left = card_columns + 3
  var sheet = paint.blank(left + prose_columns, paint.sheet_rows)
  sheet.put(left, 0, title, ink(color, bold: true))
  paint.put_paragraphs(edit sheet, left, 2, paragraphs)
  sheet
}

fn form_card(app: App, animal: Str, address: [Text]) -> Frame {
  var card = paint.blank_card(card_columns, 17)
  card.put(2, 1, "CENSUS OF {app.game.country().name.upper_ascii()}", written)
  card.put(2, 2, "Country no. {app.country_number}", printed)
  card.put(2, 3, "─".repeat(card_columns - 4), printed)

  answers = [
    ("Trade", "a beekeeper"),
    ("Family", "three children"),
    ("Home", "a houseboat"),
    ("Animal", animal),
  ]
  for at, (question, answer) in answers {
    card.put(2, 5 + at, question, printed)
    card.put(10, 5 + at, answer, written)
  }

  card.put(2, 11, "Address", printed)
  for at, line in address { card.put(2, 12 + at, line, written) }
  card
}
