// The report after a search: how it ended, and where each form belonged.
import extra/tui { Frame }
import ./app { App }
import ./card
import ./layout
import ./paint { alarm, delivered_green }
import ./place { Level }
import ./solution { Solution }
import ./story

pub fn draw(app: App, columns: Size, rows: Size) -> Frame {
  solutions = List.filled_by(app.game.forms().size, form => Solution(app.game, form))
  (winning_title, next) = match app.mode {
    :plain => ("DELIVERED", "next country")
    :postbag => ("ALL THREE DELIVERED", "next postbag")
  }

  (title, color) = if app.game.is_won() {
    (winning_title, delivered_green)
  } else {
    ("THE COUNT HAS CLOSED", alarm)
  }

  paragraphs: List<Text> = if app.mode is :plain {
    plain_ending(app, solutions[0])
  } else {
    [both_days(app)]
  }

  sheet = story.draw(app.mode, title, color, card.filled_in(app, solutions), paragraphs)
  layout.page_with(sheet, columns, rows, [("n", next), ("q", "quit")])
}

fn plain_ending(app: App, solution: Solution) -> List<Text> {
  if app.game.is_won() {
    [
      "Three children race down the gangplank, followed by {solution.household.animal.phrase}. Their mother lifts her veil, and signs the form with a sticky thumb.",
      both_days(app),
      "Everyone in {app.game.country().name} has been counted.",
    ]
  } else {
    [
      "The address turns up a week later, stuck to the lid of a honey jar.",
      how_close(app, solution),
      clerks_days(app),
    ]
  }
}

// The player's days, and then the clerk's.
fn both_days(app: App) -> Text {
  "You took {app.game.visited.size} of your {app.game.days_allowed} days. {clerks_days(app)}"
}

fn clerks_days(app: App) -> Text {
  "The office clerk, reading the same totals, needs {app.clerks_days} days."
}

// Names the smallest place on the right trail that the player zoomed into.
fn how_close(app: App, solution: Solution) -> Text {
  for depth in reverse 1..=solution.street.size {
    if app.game.visited.any(address => address == solution.street[..depth]) {
      return "You got as far as the right {Level.all[depth].name}, {solution.names[depth - 1]}."
    }
  }

  "You never tried the right province, {solution.names[0]}."
}
