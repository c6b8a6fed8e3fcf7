import ./household { Form, Query, everyone, usual_form }
import ./mode { Mode }
import ./player { Player, down, tab }

// This works each figure out afresh, as a share among some households over a share among all.
test "the almanac has the country's figures and bars, wherever it's opened" {
  games: List<(u32, Mode, Size)> = [
    (1, :plain, 0),
    (2325, :plain, 0),
    (1, :postbag, 1),
    (2, :postbag, 2),
  ]
  (number, mode, in_hand) = each(games)
  var player = Player(number, each((80, 20), (131, 41)), mode)
  country = copy player.app.game.country()
  selected = each(0, 4)
  screen = player.sees("\r\ra" + down.repeat(selected) + tab.repeat(in_hand))
  Form { trade, children, home } = if in_hand == 0 { usual_form } else { country.forms[in_hand] }
  lines = List.filled_by(screen.cells.size, row => screen.line(row))
  expect lines.has("The Almanac of {country.name}: who keeps what")
  top = lines.find("with {trade.title} with {children.title} with {home.title}")
    else panic("{screen.text}")
  for at, animal in Animal.all {
    row = top + 2 + 2 * at
    words = screen.words(row, 0, screen.cells[row].size)
    expect lines[row].starts_with("{animal.title} ×") and words[0].style.reverse == (at == selected)

    figures = words.filter(word => word.text.starts_with("×"))
    givens = [Query { trade }, Query { children }, Query { home }]
    for column, given in givens {
      among_them = F64(country.total(Query { ..given, animal })) / F64(country.total(given))
      among_all = F64(country.total(Query { animal })) / F64(country.total(everyone))
      tenths = (10.0 * among_them / among_all).round().to_int() else panic("it's finite")
      figure = figures[column]
      expect figure.text == "×{tenths / 10}.{tenths % 10}" and figure.style.bold == (tenths > 10)
      bar = words.first_where(word => word.start == figure.end + 1)?.text else ""
      expect bar == "━".repeat(tenths / 2)
    }
  }
}

test "a plain game's almanac has no Tab, and Esc leads to the map even from the briefing" {
  var player = Player(2027, (80, 20))
  screen = player.sees("?a")
  expect screen.text.contains("The animal on the form is smudged")
  expect screen.keys() == "↑↓ animal  Enter tint the map by it  Esc back  q quit"

  player.session.send_event(:key(:escape, :plain))
  map = player.sees("")
  expect map.ledger().sum.name == "Calandy" and map.line(0).ends_with(" 12 days left")
}

test "a postbag's almanac names the form in hand, and offers Tab" {
  var player = Player(2024, (80, 20), :postbag)
  screen = player.sees("?\ra{tab}")
  expect screen.text.contains("The animal on form 2 is smudged")
  expect screen.line(6) == "with farmers with two children with villas"
  expect screen.keys() == "↑↓ animal  Enter tint the map by it  Tab next form  Esc back  q quit"
}
