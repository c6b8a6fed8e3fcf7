// The days as the player sees them: how they fit the top line, when they turn red or are too few,
// and whole games with chosen days.
import random { Rng }
import ./deadline { ChosenDays }
import ./game { Game }
import ./household { Form }
import ./player { Player, back, tab }
import ./screen { Screen }
import ./search_page
import ./true_card { true_postbag_card }
import ./true_page { days_are_red, expect_true_header, expect_true_page }

fn says_too_few(screen: Screen) -> Bool { screen.line(0).ends_with(" left, too few") }

// Goes into each of these provinces and back, counting from 1, and returns the last screen.
fn look_into(edit player: Player, provinces: [Size]) -> Screen {
  for row in provinces { _ = player.types("{player.keys_to(row - 1)}\r{back}") }
  player.sees("")
}

// The way to each door of postbag 2024: how far to go back, and then the rows, counting from 1.
const route_of_2024: List<(Size, List<Size>)> = [
  (0, [5, 3, 2, 7, 4, 4, 14]),
  (4, [3, 7, 4, 2, 21]),
  (2, [1, 4, 22]),
]

// Takes that route to one form's door from the one before, and returns the map as it is before each
// day that's spent.
fn take_leg(edit player: Player, form: Size) -> List<Screen> {
  (steps_back, rows) = route_of_2024[form]
  _ = player.types(back.repeat(steps_back))
  var screens = List<Screen>()
  for row in rows {
    if player.app.page is :search { screens.push(player.sees("")) }
    _ = player.takes_rows([row])
  }

  screens
}

fn take_straight_route(edit player: Player) -> List<Screen> {
  var screens = List<Screen>()
  for form in 0..3 { screens.append(take_leg(edit player, form)) }
  screens
}

// The days that it takes to deliver every form from here, for someone who knows the addresses.
fn days_to_go_straight(take game: Game) -> Int {
  spent = game.visited.size
  for form in 0..game.forms().size {
    for _ in 0..6 { game.zoom_out() }
    for _ in 0..7 {
      if game.right_part(form) is some(part) { game.visit(part) }
    }
  }

  // It's more than there are, if the count closed first.
  game.visited.size - spent + if game.is_won() { 0 } else { 1 }
}

// Keys for one move, which is most often toward the door of some undelivered form.
fn some_move(player: Player, edit rng: Rng) -> Text {
  game = player.app.game
  forms = List.filled_by(game.forms().size, at => Size(at)).filter(at => not game.is_delivered(at))
  ways = forms.filter_map(form => game.right_part(form))
  part = if rng.chance(0.2) { rng.below(game.parts.size) } else { rng.choice(ways) }
  if part is some(row) and rng.chance(0.9) { player.keys_to(row) + "\r" } else { "{back}" }
}

// The top line.

test "the top line is true for any chosen days" (number: u32, days: ChosenDays, wider: u8) {
  set_time_limit(120s)
  var player = Player(number, (80 + wider % 100, 20), each(:plain, :postbag), days)
  for _ in 0..3 {
    screen = player.sees("\r{tab}")
    expect_true_header(player.app, screen)
  }
}

test "the dots are left out unless they all fit" {
  cases: List<(Player, Text)> = [
    (Player(2027, (80, 20), days: 14), "{"●".repeat(14)} 14"),
    (Player(2027, (80, 20), days: 15), "15"),
    (Player(2024, (89, 20), :postbag), "24"),
    (Player(2024, (90, 20), :postbag), "{"●".repeat(24)} 24"),
  ]

  var (player, days) = each(cases)
  expect player.sees("").line(0).ends_with(" a houseboat {days} days left")
}

test "99 days fit beside every form in the smallest window" {
  var player = Player(2027, (80, 20), :postbag, 99)
  screen = player.sees(tab.repeat(each(0..3)))
  expect screen.line(0).ends_with(" 99 days left")
  expect_true_page(player.app, screen)
}

test "too few days fit beside every form in the smallest window" {
  var player = Player(2024, (80, 20), :postbag, 16)
  fourth = look_into(edit player, [1, 2, 3, 4])
  expect fourth.line(0).ends_with(" 12 days left") and not days_are_red(fourth)
  fifth = look_into(edit player, [6])
  expect fifth.line(0).ends_with(" 11 days left") and days_are_red(fifth)

  _ = look_into(edit player, [7])
  screen = player.sees(tab.repeat(each(0..3)))
  Form { trade, children, home } = player.app.game.forms()[player.app.in_hand]
  expect screen.line(0)
    == "Find {trade.phrase}, {children.phrase} and {home.phrase} 10 days left, too few"
  expect days_are_red(screen)
}

test "the dots give way to too few days, and the form never does" {
  var player = Player(2024, (80, 20), :postbag, 16)
  _ = look_into(edit player, [1, 2, 3, 4, 6, 7])
  _ = player.types(tab.repeat(each(0..3)))
  for columns in 80..100 {
    expect_true_header(player.app, Screen(search_page.draw(player.app, columns, 20)))
  }

  expect Screen(search_page.draw(player.app, 100, 20))
    .line(0)
    .ends_with(" ●●●●●●●●●●○○○○○○ 10 days left, too few")
}

// The warnings.

test "going back doesn't turn the days red, since the way down again is free" {
  var player = Player(2027)
  _ = player.takes_rows([4, 5, 5, 5, 2, 2])
  screen = player.sees(back.repeat(5))
  expect screen.text.contains(" 6 days left") and not days_are_red(screen)
}

test "on the right street, only the last day is red" {
  var player = Player(2027)
  for _ in 0..6 { _ = player.goes_right() }
  for door in 0..5 {
    expect not days_are_red(player.sees(""))
    _ = player.types(player.keys_to(door) + "\r")
  }

  screen = player.sees(back.repeat(each(0, 6)))
  expect screen.text.contains(" 1 day left") and days_are_red(screen)
}

test "days spent in places that are ruled out leave none to spare, however deep they went" {
  var player = Player(2027)

  // The first province has no houseboats.
  for _ in 0..4 { expect not days_are_red(player.sees("\r")) }
  screen = player.sees("\r" + back.repeat(each(0, 5)))
  expect screen.text.contains(" 7 days left") and days_are_red(screen)
}

test "a lead that has been tried isn't counted on, even after going into its province again" {
  var player = Player(1)

  // The sixth province is a wrong one. Its only lead is its first county, which has none.
  _ = player.types(player.keys_to(5) + "\r\r" + back.repeat(2) + "\r\r")
  expect not days_are_red(player.sees("\r"))
  screen = player.sees("\r")
  expect screen.text.contains(" 7 days left") and days_are_red(screen)
}

test "a plain game says when its days are too few, and goes on until they're spent" {
  var player = Player(2000, (80, 20), days: 8)
  first = look_into(edit player, [1])
  expect first.line(0).ends_with(" 7 days left") and not days_are_red(first)
  second = look_into(edit player, [2])
  expect second.line(0).ends_with(" 6 days left") and days_are_red(second)
  third = look_into(edit player, [3])
  expect third.line(0).ends_with(" 5 days left, too few") and days_are_red(third)
  expect look_into(edit player, [4, 5, 6, 7]).line(0).ends_with(" 1 day left, too few")

  again = player.takes_rows([1])
  expect again.line(0).ends_with(" 1 day left, too few") and again.line(1).ends_with(" › Jorania")
  report = player.takes_rows([1]).story().prose
  expect report.starts_with("THE COUNT HAS CLOSED ")
  expect report.contains("You got as far as the right county, Uppercombe.")
}

test "a postbag that's won with a day to spare is never red" {
  var player = Player(2024, (80, 24), :postbag, each(16, 21))
  expect take_straight_route(edit player).map(days_are_red) == List.filled(15, false)
  expect player.app.game.is_won() and player.app.game.visited.size == 15
}

test "a postbag with no day to spare turns red once the totals show it" {
  var player = Player(2024, (80, 24), :postbag, 16)
  _ = look_into(edit player, [3])
  screens = take_straight_route(edit player)
  expect screens.map(days_are_red) == List.filled(10, false) + List.filled(5, true)
  expect screens[10].line(0).ends_with(" 5 days left")
  expect screens[10].line(1).contains(" › Nettlebury Tab ")
  expect player.app.game.is_won() and player.app.game.days_left() == 0
}

test "a postbag says when its days are too few, and a form can still be delivered" {
  var player = Player(2024, (80, 24), :postbag, 16)
  _ = look_into(edit player, [3, 4])
  screens = take_straight_route(edit player)
  expect screens.map(days_are_red) == List.filled(5, false) + List.filled(9, true)
  expect screens.map(says_too_few) == List.filled(10, false) + List.filled(4, true)

  places: List<(Text, Size)> = [("Plumley", 10), ("Hazelley", 9), ("Nettlebury", 4)]
  for (name, left) in places {
    expect screens[14 - left].line(0).contains(" {left} days left")
    expect screens[14 - left].line(1).contains(" › {name} Tab ")
  }

  game = player.app.game
  expect game.delivery_days == [9, 14, none]
  expect game.outcome() is :count_closed and game.here().name == "Ivy Yard"
}

// This knows nothing of how the warning is worked out. The days are few, so that games get tight.
test "a warning about the days is never a false alarm" {
  set_time_limit(120s)
  number = each(0..16)
  var player = Player(u32(number), (80, 20), each(:plain, :postbag), 7 + number)
  var screen = player.sees(""), rng = random.new(number)
  while player.app.page is :search {
    spare = player.app.game.days_left() - days_to_go_straight(player.app.game)
    if days_are_red(screen) { expect spare <= 0 }
    if says_too_few(screen) { expect spare < 0 }
    screen = player.sees(some_move(player, edit rng) + tab.repeat(rng.below(3)))
  }
}

// So the color can't give away whether a lead is the right one.
test "the days are red, or too few, just when the leads on the screens so far say so" {
  set_time_limit(120s)
  country = each(0..12)
  var player = Player(u32(country), (80, 70)), rng = random.new(country)
  var screen = player.sees(""), way = List<Text>(), leads = Set<List<Text>>()
  while player.app.page is :search {
    // A lead has no 0 and no mark, and goes by the names on the way to it.
    entries = screen.ledger().entries
    for entry in entries {
      if entry.mark == "" and not entry.totals[..3].has(0) { leads.add(way + [entry.name]) }
    }

    left = player.app.game.days_left()
    expect days_are_red(screen) == leads.all(lead => left <= 8 - lead.size)
    expect says_too_few(screen) == leads.all(lead => left < 8 - lead.size)

    // The red is never a false alarm.
    if days_are_red(screen) { expect days_to_go_straight(player.app.game) >= left }

    if rng.chance(0.3) {
      _ = way.pop()
      screen = player.sees(back)
    } else {
      part = (if rng.chance(0.6) { player.app.game.right_part(0) } else { none })
        else rng.below(entries.size)
      next = way + [player.app.game.parts[part].name]
      _ = leads.swap_remove(next)
      if next.size < 7 { way = next }
      screen = player.sees(player.keys_to(part) + "\r")
    }
  }
}

// Chosen days, from the briefing to the report.

test "the briefing, the map and the report go by the chosen days" {
  var player = Player(2000, (80, 20), days: 9)
  expect player.sees("?").story().prose.contains("You have 9 days in all.")
  screen = player.sees("\r")
  expect screen.line(0).ends_with(" 9 days left") and not days_are_red(screen)
  report = player.takes_rows([1, 1, 7, 4, 3, 3, 10]).story().prose
  expect report.contains("You took 7 of your 9 days.") and report.contains(" needs 7 days.")
}

test "seven days are red from the start but never too few, and the last can deliver the form" {
  var player = Player(2073, (80, 20), days: 7)
  for row in [5, 3, 6, 5, 2, 6, 28] {
    screen = player.sees("")
    expect days_are_red(screen) and not says_too_few(screen)
    _ = player.takes_rows([row])
  }

  report = player.sees("").story().prose
  expect report.starts_with("DELIVERED ") and report.contains("You took 7 of your 7 days.")
  next = player.sees("n").story()
  expect next.form[1] == "Country no. 2074" and next.prose.contains("You have 7 days in all.")
}

test "more days leave the clerk's as they were, and go on to the next country" {
  var player = Player(2027, (80, 20), days: 30)
  report = player.takes_rows([4, 5, 5, 5, 2, 2, 7]).story().prose
  expect report.contains("You took 7 of your 30 days.") and report.contains(" needs 11 days.")
  next = player.sees("n").story()
  expect next.form[1] == "Country no. 2028" and next.prose.contains("You have 30 days in all.")
}

test "a postbag can be delivered in fewer chosen days than seven for each form" {
  var player = Player(2024, (80, 20), :postbag, 18)
  _ = take_leg(edit player, 0)
  first = player.sees("")
  expect first.line(0).ends_with(" 11 days left")
  expect first.line(18).starts_with("Form 1 was delivered ")
  expect take_leg(edit player, 1)[0].line(1).contains(" › Bramwick Tab ")
  expect player.sees("").line(18).starts_with("Form 2 was delivered ")
  expect take_leg(edit player, 2)[0].line(1).contains(" › Saltholt Tab ")

  story = player.sees("").story()
  expect story.form == true_postbag_card(player.app, [7, 12, 15])
  expect story.prose
    == "ALL THREE DELIVERED You took 15 of your 18 days. The office clerk, reading the same totals, needs 16 days."
}
