import ./almanac
import ./household { Fact, Form, all_facts, usual_form }
import ./player { Player, back, down, right, tab, up }
import ./street

test "the first screen has the form, the days and the provinces" {
  var player = Player()
  screen = player.types("")
  expect screen.contains("Find a beekeeper, three children and a houseboat")
  expect screen.contains("11 days left") and screen.contains("7 provinces")
}

test "only a zoom into a new place costs a day" {
  var player = Player()
  expect player.types("{down}{up}{right}hjkl1234fF{back}").contains("11 days left")
  zoomed = player.types("\r")
  expect zoomed.contains("10 days left") and zoomed.contains("7 counties")
  expect player.types(back).contains("Going in again is free")
  expect player.types("\r") == zoomed
}

test "each key moves the selection or the tint as README.md says" {
  moves: List<(Text, Size, Text)> = [
    (down, 1, "bees"),
    ("j", 1, "bees"),
    (up, 6, "bees"),
    ("k", 6, "bees"),
    (right, 0, "3 kids"),
    ("l", 0, "3 kids"),
    ("\x1b[D", 0, "homes"),
    ("h", 0, "homes"),
    ("41", 0, "bees"),
    ("2", 0, "3 kids"),
    ("3", 0, "boats"),
    ("4", 0, "homes"),
    ("f", 0, "cats"),
    ("F", 0, "cotts."),
    ("jj\r{back}", 2, "bees"),
    ("ajjk\r", 0, "dogs"),
    ("ajja", 0, "bees"),
  ]

  (keys, row, heading) = each(moves)
  var player = Player()
  ledger = player.sees(keys).ledger()
  expect ledger.entries[row].is_selected and ledger.tinted_heading == heading
}

test "Esc goes back" {
  var player = Player()
  expect player.types("\r").contains("7 counties")
  player.session.send_event(:key(:escape, :plain))
  expect player.types("").contains("7 provinces")
}

test "Backspace goes back on a terminal that sends it as Ctrl-H" {
  var player = Player()
  expect player.types("\r").contains("7 counties")
  expect player.types("\x08").contains("7 provinces")
}

test "a key does the same however the terminal sends it" {
  spellings: List<(Text, Text)> = [
    (up, "\x1bOA"),
    (down, "\x1bOB"),
    (right, "\x1bOC"),
    ("\x1b[D", "\x1bOD"),
    ("\r", "\x1bOM"),
    (back, "\x08"),
  ]

  (usual, other) = each(spellings)
  way_to_page = each("\r", "a", "?")
  var first = Player(), second = Player()
  expect first.sees(way_to_page + usual) == second.sees(way_to_page + other)
}

test "every fact can be reached with f" {
  var player = Player()
  var seen = Set.of(player.app.columns())
  for _ in all_facts {
    _ = player.types("f")
    seen.add(player.app.tint())
  }

  expect all_facts.all(fact => seen.has(fact))
}

test "the almanac is free, and has each animal's three figures" {
  var player = Player()
  screen = player.types("a")
  for fact in all_facts[..6] {
    figures = usual_form.facts().map(given => {
      tenths = almanac.lift_in_tenths(player.app.game.country().census, fact, given)
      "×{(F64(tenths) / 10.0).to_fixed(1)}"
    })

    row = "{fact.title()} {figures.join(" ")}"
    expect screen.lines()
      .any(line => line.replace("━", "").words().list().join(" ").starts_with(row))
  }

  expect player.types(back).contains("11 days left") and player.app.tint() == usual_form.facts()[0]
}

test "the almanac can tint the map by any animal" {
  var player = Player()
  at = each(0..6)
  screen = player.types("a" + down.repeat(at) + "\r")
  expect player.app.tint() == all_facts[at] and screen.contains("{all_facts[at].title()}  █ none")
}

test "a wrong door says who lives there" {
  var player = Player()
  for _ in 0..6 { _ = player.goes_right() }
  wrong = player.wrong_part() else panic("the street has other doors")
  screen = player.types(down.repeat(wrong) + "\r")
  expect screen.contains("No. {wrong + 1} has a ") and screen.contains("4 days left")
}

test "a place looks the same after a detour" {
  var direct = Player(), wanderer = Player()
  _ = wanderer.types("{down}\r\r{back}{back}{up}")
  _ = wanderer.types("\r\r")
  _ = direct.types("\r\r")
  expect wanderer.app.chart == direct.app.chart and wanderer.app.game.parts == direct.app.game.parts
}

test "a paid route is retraced by Enter alone, for free" {
  var player = Player(2027)
  first = player.sees("")
  expect player.sees(tab) == first
  _ = player.takes_rows([4, 5, 5])
  screen = player.sees(back.repeat(3) + "\r\r\r")
  expect screen.line(1).ends_with(" › Pelenland › Rookholt › Nettlestead")
  expect screen.line(0).ends_with(" 9 days left")

  report = player.takes_rows([5, 2, 2, 7]).story().prose
  expect report.contains("You took 7 of your 12 days.") and report.contains("needs 11 days.")
}

test "each place has the row that was last selected there, even if it wasn't tried" {
  var player = Player()
  _ = player.types("\rjjj{back}j\rk{back}k")
  expect player.sees("\r").ledger().entries[3].is_selected
  expect player.sees("j{back}j\r").ledger().entries[6].is_selected
  expect player.sees("{back}k\r").ledger().entries[4].is_selected
  expect player.sees("{back}k\r").ledger().entries[0].is_selected
}

test "a street has the door that was last selected there" {
  var player = Player()
  for _ in 0..6 { _ = player.goes_right() }
  last_door = player.types(up)
  expect player.types("{back}{back}\r\r") == last_door
}

test "every door of a street can be brought into view" {
  var player = Player(1, (80, 20))
  for _ in 0..6 { _ = player.goes_right() }
  for door in 1..=player.app.game.parts.size {
    screen = player.types("")
    expect screen.contains("No. {door}: knocking") and screen.contains(" No. {door} ")
    expect street.draw(player.app, 15, 7).text().words().has("{door}")
    _ = player.types(down)
  }
}

test "a window that's too small says so, and spends no days" {
  var player = Player(1, each((79, 24), (80, 19)))
  expect player.types("\r").contains("80 by 20") and player.app.game.days_left() == 11
  _ = player.types("q")
  expect player.session.has_quit()
}

test "keys in a window that's too small leave the screen as it was" {
  var player = Player(2027, (80, 20))
  _ = player.takes_rows([4, 5])
  screen = player.sees("jjf")
  ledger = screen.ledger()
  expect ledger.sum.name == "Rookholt" and screen.line(0).ends_with(" 10 days left")
  expect ledger.entries.any(entry => entry.is_selected and entry.name == "Otterton")
  expect ledger.tinted_heading == "cats"

  player.session.resize((79, 20))
  expect player.types("").trim() == "Please make the window at least 80 by 20, or press q to quit."
  _ = player.types("\r{back}f")
  player.session.resize((80, 20))
  expect player.sees("") == screen
}

test "the briefing comes first, fits the smallest window, and can be read again for free" {
  var player = Player { app: App(each(1, u32.max_value())), session: ui.Session.new((80, 20)) }
  days = player.app.game.days_left()
  briefing = player.types("")
  expect briefing.contains("a beekeeper") and briefing.contains("guess.")
  expect not briefing.contains("No. ")
  expect player.types("\r").contains("7 provinces") and player.types("?") == briefing
  expect player.types("\r").contains("{days} days left")
}

test "the right door ends the game, with the address filled in" {
  var player = Player()
  for _ in 0..6 { _ = player.goes_right() }
  door = 1 + (player.app.game.right_part(0) else panic("it's off the trail"))
  screen = player.goes_right()
  expect screen.contains("DELIVERED") and screen.contains("You took 7 of your 11 days")
  expect screen.contains("No. {door}, {player.app.game.here().name}")
  expect player.app.game.trail[1..].all(place => screen.contains(place.name))
  expect player.types("\r{back}a?") == screen
  expect player.types("n").contains("Country no. 2") and player.app.game.visited.is_empty()
}

test "when the days run out, the report says how close the player came" {
  var player = Player()
  depth = each(0, 2, 6)
  for _ in 0..depth { _ = player.goes_right() }
  right_part = player.app.game.right_part(0)
  var screen = ""
  for at in 0..player.app.game.parts.size {
    if at != right_part {
      screen = player.types(if depth == 6 { "\r" } else { "\r\r{back}{back}" })
    }

    _ = player.types(down)
  }

  expect screen.contains("THE COUNT HAS CLOSED") and player.app.game.visited.size == 11
  expect screen.contains(match depth {
    0 => "never tried the right province"
    2 => "as far as the right county"
    else => "as far as the right street"
  })
}

test "n does nothing during a search, and follows the last country with the first" {
  var player = Player(u32.max_value())
  _ = player.types("n")
  for _ in 0..7 { _ = player.goes_right() }
  expect player.app.game_number == u32.max_value()
  expect player.types("n").contains("Country no. 0")
}

// Enter is here several times so that games get deep, and end.
const some_keys = [
  "\r",
  "\r",
  "\r",
  "\r",
  up,
  down,
  right,
  back,
  "f",
  "F",
  "a",
  "?",
  "n",
  "4",
  "é",
  tab,
]

test "any keys in any window spend a day at most" (number: u32, choices: [u8], size: (u8, u8)) {
  set_time_limit(120s)
  var player = Player(number, (80 + size.0 % 100, 20 + size.1 % 40), each(:plain, :postbag))
  for choice in choices.first_items(40) {
    key = some_keys[choice % some_keys.size]
    spent = player.app.game.visited.size
    expect player.types(key).contains("q quit")
    if key != "n" {
      expect 0 <= player.app.game.visited.size - spent <= if key == "\r" { 1 } else { 0 }
    }
  }
}

test "Tab does nothing in a plain game, on any page" {
  var player = Player()
  screen = player.sees(each("\rjf", "aj", "?"))
  expect player.sees(tab) == screen and not screen.text.contains("Tab")
}

test "Tab goes round the forms for free, and each keeps its own tint and last column" {
  var player = Player(each(0, 1, u32.max_value()), (80, 20), :postbag)
  first = player.sees("fjj")
  expect first.line(0).starts_with("Find a beekeeper, three children and a houseboat ")
  expect first.ledger().headings.ends_with(" cats") and first.line(1).ends_with(" [1] 2 3")

  second = player.sees(tab)
  Form { trade, children, home } = player.app.game.forms()[1]
  ledger = second.ledger()
  expect second.line(0).starts_with("Find {trade.phrase}, {children.phrase} and {home.phrase} ")
  expect ledger.headings == "7 provinces {trade.heading} {children.heading} {home.heading} homes"
  expect ledger.entries[2].is_selected and ledger.tinted_heading == trade.heading
  expect second.line(1).ends_with(" 1 [2] 3")
  for column, sum in ledger.sum.totals {
    expect ledger.entries.sum(entry => entry.totals[column]) == sum
  }

  changed = player.sees("ff3")
  expect player.sees(tab + tab) == first and player.app.game.visited.is_empty()
  expect player.sees(tab) == changed
}

test "every fact can be reached with f, whichever form is in hand" {
  var player = Player(1, mode: :postbag)
  _ = player.types(tab.repeat(each(1, 2)))
  var seen = List<Fact>()
  for _ in all_facts {
    _ = player.types("f")
    seen.push(player.app.tint())
  }

  expect Set.of(seen + player.app.columns()[..3]) == Set.of(all_facts + [Fact.household])
}

test "Tab in the almanac changes the form that Enter tints for, and in the briefing does nothing" {
  var player = Player(1, mode: :postbag)
  expect player.sees("?{tab}\r").line(1).ends_with(" [1] 2 3")
  expect player.sees("aj{tab}\r").ledger().tinted_heading == "dogs" and player.app.in_hand == 1
  expect player.sees(tab + tab).ledger().headings.ends_with(" homes")
}

test "a knock delivers a form that isn't in hand, once, and Tab then skips it" {
  var player = Player(1, (80, 20), :postbag)
  _ = player.delivers(2)
  screen = player.sees("")
  expect screen.line(18).starts_with("Form 3 was delivered to No. {player.app.selected + 1}, ")
  expect screen.line(0).ends_with(" 17 days left") and screen.line(1).ends_with(" [1] 2 ✓3")
  expect player.sees(tab).line(1).ends_with(" 1 [2] ✓3")
  expect player.sees(tab) == screen and player.sees("\r") == screen
}

test "delivering the form in hand brings the next undelivered one to hand" {
  cases: List<(List<Size>, Size, Text)> = [
    ([], 0, "✓1 [2] 3"),
    ([], 1, "1 ✓2 [3]"),
    ([], 2, "[1] 2 ✓3"),
    ([1], 0, "✓1 ✓2 [3]"),
  ]

  (earlier, held, forms) = each(cases)
  var player = Player(1, mode: :postbag)
  for form in earlier { _ = player.delivers(form) }
  _ = player.types(tab.repeat(held))
  expect player.delivers(held).contains("Form {held + 1} was delivered to ")
  expect player.sees("").line(1).ends_with(forms) and player.app.game.here().level is :street
}

test "a wrong turn for one form may be the way to another" {
  var player = Player(1, mode: :postbag)
  for _ in 0..3 { _ = player.goes_right(1) }
  expect player.sees("").ledger().entries.all(entry => entry.totals[..3].has(0))
  expect player.sees(back).ledger().entries.any(entry => entry.is_selected and entry.mark == "✗")
  expect player.sees(tab).ledger().entries.any(entry => entry.is_selected and entry.mark == "✓")
  expect player.types("\r").contains(" 21 days left")
}
