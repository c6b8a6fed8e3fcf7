// The census card that a briefing shows smudged, and a report filled in. A plain game's is a narrow
// one with its form, and a postbag's a wide one with all three.
import extra/tui { Frame }
import ./app { App }
import ./layout { put_right }
import ./paint { gray, ink, night, paper }
import ./solution { Solution }
import ./story

const plain_columns = 30
const postbag_columns = story.columns

// Where the answers begin, after each question or each form's number.
const answers_column = 10

// What's printed on a card, and what was filled in.
const printed = ink(night.toward(gray, 60), background: paper)
const written = ink(night, bold: true, background: paper)

const smudged_animal = "░▒▒░▒░░"
const smudged_address: List<Text> = ["░▒░ ▒▒░░▒░ ░▒░", "▒░░▒▒░░░ ░▒▒░▒░░░", "░░▒░▒░  ░ ░░", " ░ ░"]

pub fn smudged(app: App) -> Frame {
  if app.mode is :plain { return plain_card(app, smudged_animal, smudged_address) }

  var card = postbag_card(app, 4)
  for at, form in app.game.forms() {
    facts = "{form.trade.phrase}, {form.children.phrase}, {form.home.phrase}"
    put_answer(edit card, 1 + at, "Form {at + 1}", "{facts} and {smudged_animal}")
  }

  card
}

// There's a solution for each form.
pub fn filled_in(app: App, solutions: [Solution]) -> Frame {
  if app.mode is :plain {
    address = solutions[0].names.reversed().chunks(2).map(names => names.join(", "))
    return plain_card(app, solutions[0].household.animal.phrase, address)
  }

  var card = postbag_card(app, 13)
  for form, solution in solutions {
    (row, names) = (2 + 4 * form, solution.names.reversed())
    put_answer(edit card, row, "Form {form + 1}", solution.household.description())
    card.put(answers_column, row + 1, "{names[..4].join(", ")},", written)
    card.put(answers_column, row + 2, names[4..].join(", "), written)
    fate = if app.game.delivery_days[form] is some(day) {
      "Delivered on day {day}"
    } else {
      "Not delivered"
    }

    put_right(edit card, postbag_columns - 2, row + 2, fate, printed)
  }

  card
}

fn plain_card(app: App, animal: Str, address: [Text]) -> Frame {
  var card = blank_card(app, plain_columns, 17, heading_row: 1)
  card.put(2, 2, "Country no. {app.game_number}", printed)
  card.put(2, 3, "─".repeat(plain_columns - 4), printed)

  form = app.form()
  put_answer(edit card, 5, "Trade", form.trade.phrase)
  put_answer(edit card, 6, "Family", form.children.phrase)
  put_answer(edit card, 7, "Home", form.home.phrase)
  put_answer(edit card, 8, "Animal", animal)

  card.put(2, 11, "Address", printed)
  for at, line in address { card.put(2, 12 + at, line, written) }
  card
}

fn postbag_card(app: App, rows: Size) -> Frame {
  var card = blank_card(app, postbag_columns, rows, heading_row: 0)
  put_right(edit card, postbag_columns - 2, 0, "Postbag no. {app.game_number}", printed)
  card
}

fn blank_card(app: App, columns: Size, rows: Size, heading_row: Size) -> Frame {
  var card = Frame.new((columns, rows))
  for row in 0..rows { card.put(0, row, " ".repeat(columns), printed) }
  card.put(2, heading_row, "CENSUS OF {app.game.country().name.upper_ascii()}", written)
  card
}

fn put_answer(edit card: Frame, row: Int, question: Str, answer: Str) {
  card.put(2, row, question, printed)
  card.put(answers_column, row, answer, written)
}
