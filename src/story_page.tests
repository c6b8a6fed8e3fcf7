import ./app { Mode }
import ./clerk
import ./deadline { ChosenDays }
import ./desk { Desk }
import ./place { Place }
import ./player { Player, back }
import ./true_card { true_plain_card }
import ./game

// The clerk needs 7, 11 and 16 days in these, so they allow 11, 12 and 17.
const countries: List<(u32, Size, Size)> = [(3, 7, 11), (2027, 11, 12), (2325, 16, 17)]

test "the briefing gives the days allowed and the households, and keeps the form's secrets" {
  (number, _, allowed) = each(countries)
  var player = Player(number, each((80, 20), (131, 41)))
  country = copy player.app.game.country()
  story = player.sees("?").story()
  households = country.total(everyone).with_commas()
  expect story.prose.contains("Exactly one of {country.name}'s {households} households matches it.")
  expect story.prose.contains("You have {allowed} days in all.")
  expect story.prose.contains("shows ✓, or ✗ once nothing untried in it has all three facts.")
  expect story.prose.ends_with("the almanac will help you guess.")
  expect story.form[..5] == true_plain_card(player.app)[..5]
  expect story.form[5..].join("").chars.all(char => "AnimalAddress ░▒".contains("{char}"))

  // It gives the same days when it's read again later.
  expect player.types("\r\r").contains(" {allowed - 1} days left")
  expect player.sees("?").story() == story
}

// Country 51 has one of the longest names, and the clerk needs 13 days there.
test "the briefing says so if the chosen days are too few for the clerk, and still fits" {
  cases: List<(u32, ChosenDays, Text)> = [
    (2027, 7, "You have 11 days, as 7 are too few for the clerk."),
    (51, 12, "You have 13 days, as 12 are too few for the clerk."),
    (51, 13, "You have 13 days in all."),
    (51, 99, "You have 99 days in all."),
  ]

  (number, days, sentence) = each(cases)
  var player = Player(number, (80, 20), days: days)
  prose = player.sees("?").story().prose
  expect prose.contains(sentence) and prose.ends_with("the almanac will help you guess.")
}

// Whether the clerk delivers every form, if the count closes after these days.
fn clerk_wins_in(country: Place, days: Size) -> Bool {
  var desk = Desk(game.Game(country, days))
  clerk.search(edit desk)
  desk.into_game().is_won()
}

test "what a briefing says of the days is true, and all of it shows in the smallest window" {
  set_time_limit(120s)
  (mode, days) = each((Mode.plain, 7), (Mode.plain, 10), (Mode.postbag, 7), (Mode.postbag, 17))
  var player = Player(u32(each(45..60)), (80, 20), mode, days)
  prose = player.sees("?").story().prose
  country = player.app.game.country()
  expect prose.contains("You have {player.app.game.days_allowed} days")

  // Days that are just "too few" would have to be too few for anyone.
  forms = List.filled_by(country.forms.size, form => Size(form))
  expect not (prose.contains(" too few.") and game.go_straight(country, days, forms).is_won())
  expect prose.contains(" {days} are too few for the clerk.") == not clerk_wins_in(country, days)
  expect prose.ends_with(if mode is :plain { " help you guess." } else { " has all three facts." })
}

test "a delivery's report has the address, the animal, and the player's days and the clerk's" {
  (number, clerks, allowed) = each(countries)
  wasted = each(0, 2, allowed - 7)
  var player = Player(number, (80, 20))
  for step in 0..7 {
    // The wasted days are spread over the seven levels.
    for _ in 0..(wasted + step) / 7 {
      part = player.wrong_part() else panic("there are six")
      _ = player.types(player.keys_to(part) + if step == 6 { "\r" } else { "\r{back}" })
    }

    _ = player.goes_right()
  }

  story = player.sees("").story()
  expect story.form == true_plain_card(player.app)
  expect story.prose.starts_with("DELIVERED ")
  expect story.prose.contains("followed by {story.form[5].trim_prefix("Animal ")}.")
  expect story.prose.ends_with(
    "You took {7 + wasted} of your {allowed} days. The office clerk, reading the same totals, needs {clerks} days. Everyone in {player.app.game.country().name} has been counted."
  )
}

test "a closed count's report has the address, how far the player got, and the clerk's days" {
  (number, clerks, _) = each(countries)
  depth = each(0..=6)
  var player = Player(number, (80, 20))
  for _ in 0..depth { _ = player.goes_right() }
  reached = copy player.app.game.here()

  // The days run out somewhere else, so the report has to look back for the furthest place.
  player.wastes_days_until(0)

  story = player.sees("").story()
  kinds = ["province", "county", "district", "parish", "ward", "street"]
  how_far = if depth == 0 {
    "You never tried the right province, {story.form[10]}."
  } else {
    "You got as far as the right {kinds[depth - 1]}, {reached.name}."
  }

  expect story.form == true_plain_card(player.app)
  expect story.prose.starts_with("THE COUNT HAS CLOSED ")
  expect story.prose.ends_with(
    "{how_far} The office clerk, reading the same totals, needs {clerks} days."
  )
}

test "both briefings have the same keys" {
  var player = each(Player(2027, (80, 20)), Player(2024, (80, 20), :postbag))
  expect player.sees("?").keys() == "Enter go to the map  a almanac  q quit"
}

test "a win's title is as green as a delivered form's tick, and n is offered" {
  var plain = Player(2027, (80, 20)), postbag = Player(2024, (80, 20), :postbag)
  _ = postbag.delivers(0)
  green = postbag.sees("").color_of("✓1")
  expect green == :rgb(140, 224, 130)

  one = plain.takes_rows([4, 5, 5, 5, 2, 2, 7])
  expect one.color_of("DELIVERED") == green and one.keys() == "n next country  q quit"
  expect one.story().form[7..]
    == ["No. 7, Ginger Way", "Kilnwick, Inkworth", "Nettlestead, Rookholt", "Pelenland"]

  for form in 1..3 { _ = postbag.delivers(form) }
  three = postbag.sees("")
  expect three.story().prose.starts_with("ALL THREE DELIVERED ")
  expect three.color_of("DELIVERED") == green and three.keys() == "n next postbag  q quit"
}

test "a closed count's title is as red as the days' warning" {
  var player = Player(2027, (80, 20))
  _ = player.takes_rows([4, 5, 5, 5, 2, 2])
  red = player.takes_rows([1, 2, 3, 4, 5]).color_of("left")
  report = player.takes_rows([6])
  expect report.color_of("CLOSED") == red and red == alarm.color()
  expect report.story().prose.starts_with(
    "THE COUNT HAS CLOSED The address turns up a week later, stuck to the lid of a honey jar. You got as far as the right street, Ginger Way."
  )
}
