import ./household { Query, everyone }
import ./player { Player, down }

// This works each figure out afresh, as a share among some households over a share among all.
test "the almanac has the country's figures and bars, wherever it's opened" {
  var player = Player(each(1, 2325), each((80, 20), (131, 41)))
  country = copy player.app.game.country()
  selected = each(0, 4)
  screen = player.sees("\r\ra" + down.repeat(selected))
  lines = List.filled_by(screen.cells.size, row => screen.line(row))
  expect lines.has("The Almanac of {country.name}: who keeps what")
  top = lines.find("with beekeepers with three children with houseboats")
    else panic("{screen.text}")
  for at, animal in Animal.all {
    row = top + 2 + 2 * at
    words = screen.words(row, 0, screen.cells[row].size)
    expect lines[row].starts_with("{animal.title} ×") and words[0].style.reverse == (at == selected)

    figures = words.filter(word => word.text.starts_with("×"))
    givens = [Query { trade: :beekeeper }, Query { children: :three }, Query { home: :houseboat }]
    for column, given in givens {
      among_them = F64(country.total(Query { ..given, animal })) / F64(country.total(given))
      among_all = F64(country.total(Query { animal })) / F64(country.total(everyone))
      tenths = (10.0 * among_them / among_all).round().to_int() else panic("it's finite")
      figure = figures[column]
      expect figure.text == "×{tenths / 10}.{tenths % 10}" and figure.style.bold == (tenths > 10)
      bar = words.first_where(word => word.start == figure.end + 1)?.text else ""
      expect bar == "━".repeat(tenths / 2)
    }
  }
}
