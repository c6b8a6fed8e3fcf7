import ./clerk
import ./deadline { ChosenDays }
import ./desk { Desk }
import ./game
import ./mode { Mode }
import ./place { Place }
import ./player { Player }
import ./straight
import ./true_card { true_plain_card, true_postbag_heading }

// Whether the clerk delivers every form, if the count closes after these days.
fn clerk_wins_in(country: Place, days: Size) -> Bool {
  var desk = Desk(game.Game(country, days))
  clerk.search(edit desk)
  desk.into_game().is_won()
}

test "the briefing gives the days allowed and the households, and keeps the form's secrets" {
  countries: List<(u32, Size)> = [(3, 11), (2027, 12), (2325, 17)]
  (number, allowed) = each(countries)
  var player = Player(number, each((80, 20), (131, 41)))
  country = copy player.app.game.country()
  story = player.sees("?").story()
  households = country.total(everyone).with_commas()
  expect story.prose.contains("Exactly one of {country.name}'s {households} households matches it.")
  expect story.prose.contains("You have {allowed} days in all.")
  expect story.prose.contains("shows ✓, or ✗ once nothing untried in it has all three facts.")
  expect story.prose.ends_with("the almanac will help you guess.")
  expect story.form[..5] == true_plain_card(player.app)[..5]
  expect story.form[5..].join("").chars.all(char => "AnimalAddress ░▒".contains("{char}"))

  // It gives the same days when it's read again later.
  expect player.types("\r\r").contains(" {allowed - 1} days left")
  expect player.sees("?").story() == story
}

// Country 51 has one of the longest names, and the clerk needs 13 days there.
test "the briefing says so if the chosen days are too few for the clerk, and still fits" {
  cases: List<(u32, ChosenDays, Text)> = [
    (2027, 7, "You have 11 days, as 7 are too few for the clerk."),
    (51, 12, "You have 13 days, as 12 are too few for the clerk."),
    (51, 13, "You have 13 days in all."),
    (51, 99, "You have 99 days in all."),
  ]

  (number, days, sentence) = each(cases)
  var player = Player(number, (80, 20), days: days)
  prose = player.sees("?").story().prose
  expect prose.contains(sentence) and prose.ends_with("the almanac will help you guess.")
}

// Postbag 82 has a country with one of the longest names, and 221 gives more days than usual.
test "the briefing has all three forms, the county and the days, and keeps the forms' secrets" {
  postbags: List<(u32, Size)> = [(82, 24), (221, 28), (u32.max_value(), 24)]
  (number, allowed) = each(postbags)
  var player = Player(number, each((80, 20), (131, 41)), :postbag)
  country = copy player.app.game.country()
  story = player.sees("?").story()
  expect story.form.size == 4 and story.form[0] == true_postbag_heading(player.app)
  for at, form in country.forms {
    facts = "{form.trade.phrase}, {form.children.phrase}, {form.home.phrase}"
    expect story.form[1 + at] == "Form {at + 1} {facts} and ░▒▒░▒░░"
  }

  households = country.total(everyone).with_commas()
  expect story.prose.contains("exactly one of {country.name}'s {households} households.")
  expect story.prose.contains("The three live in one county, on three different streets.")
  expect story.prose.contains("You have {allowed} days in all.")
  expect story.prose.ends_with("shows ✓, or ✗ once nothing untried in it has all three facts.")
}

test "the briefing gives the chosen days or says that they're too few, and still fits" {
  cases: List<(u32, ChosenDays, Text)> = [
    (2024, 12, "You have 16 days, as 12 are too few for the clerk."),
    (82, 7, "You have 20 days, as 7 are too few for the clerk."),
    (82, 19, "You have 20 days, as 19 are too few for the clerk."),
    (82, 20, "You have 20 days in all."),
    (2027, 99, "You have 99 days in all."),
  ]

  (number, days, sentence) = each(cases)
  var player = Player(number, (80, 20), :postbag, days)
  story = player.sees("?").story()
  expect story.form.size == 4 and story.prose.starts_with("A POSTBAG OF THREE FORMS ")
  expect story.prose.contains(sentence) and story.prose.ends_with(" has all three facts.")
}

test "what a briefing says of the days is true, and all of it shows in the smallest window" {
  set_time_limit(120s)
  (mode, days) = each((Mode.plain, 7), (Mode.plain, 10), (Mode.postbag, 7), (Mode.postbag, 17))
  var player = Player(u32(each(45..60)), (80, 20), mode, days)
  prose = player.sees("?").story().prose
  country = player.app.game.country()
  expect prose.contains("You have {player.app.game.days_allowed} days")

  // Days that are just "too few" would have to be too few for anyone.
  forms = List.filled_by(country.forms.size, form => Size(form))
  expect not (prose.contains(" too few.") and straight.go_straight(country, days, forms).is_won())
  expect prose.contains(" {days} are too few for the clerk.") == not clerk_wins_in(country, days)
  expect prose.ends_with(if mode is :plain { " help you guess." } else { " has all three facts." })
}

test "both briefings have the same keys" {
  var player = each(Player(2027, (80, 20)), Player(2024, (80, 20), :postbag))
  expect player.sees("?").keys() == "Enter go to the map  a almanac  q quit"
}
