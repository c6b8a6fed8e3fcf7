import ./deadline { ChosenDays }
import ./player { Player }
import ./true_card { true_postbag_card, true_postbag_heading }

// Postbag 82 has a country with one of the longest names, and 221 gives more days than usual.
test "the briefing has all three forms, the county and the days, and keeps the forms' secrets" {
  postbags: List<(u32, Size)> = [(82, 24), (221, 28), (u32.max_value(), 24)]
  (number, allowed) = each(postbags)
  var player = Player(number, each((80, 20), (131, 41)), :postbag)
  country = copy player.app.game.country()
  story = player.sees("?").story()
  expect story.form.size == 4 and story.form[0] == true_postbag_heading(player.app)
  for at, form in country.forms {
    facts = "{form.trade.phrase}, {form.children.phrase}, {form.home.phrase}"
    expect story.form[1 + at] == "Form {at + 1} {facts} and ░▒▒░▒░░"
  }

  households = country.total(everyone).with_commas()
  expect story.prose.contains("exactly one of {country.name}'s {households} households.")
  expect story.prose.contains("The three live in one county, on three different streets.")
  expect story.prose.contains("You have {allowed} days in all.")
  expect story.prose.ends_with("shows ✓, or ✗ once nothing untried in it has all three facts.")
}

test "the briefing gives the chosen days or says that they're too few, and still fits" {
  cases: List<(u32, ChosenDays, Text)> = [
    (2024, 12, "You have 16 days, as 12 are too few for the clerk."),
    (82, 7, "You have 20 days, as 7 are too few for the clerk."),
    (82, 19, "You have 20 days, as 19 are too few for the clerk."),
    (82, 20, "You have 20 days in all."),
    (2027, 99, "You have 99 days in all."),
  ]

  (number, days, sentence) = each(cases)
  var player = Player(number, (80, 20), :postbag, days)
  story = player.sees("?").story()
  expect story.form.size == 4 and story.prose.starts_with("A POSTBAG OF THREE FORMS ")
  expect story.prose.contains(sentence) and story.prose.ends_with(" has all three facts.")
}

fn expect_next_postbag(edit player: Player, number: u32) {
  story = player.sees("n").story()
  expect story.prose.starts_with("A POSTBAG OF THREE FORMS ")
  expect story.form[0].ends_with(" Postbag no. {number}")
  expect player.app == App(number, :postbag)
}

// In both of these postbags, the households live in three districts.
const numbers: List<(u32, u32)> = [(3, 4), (u32.max_value(), 0)]

test "the third delivery wins, even on the last day" {
  (number, next) = each(numbers)
  wasted = each(0, 7)
  var player = Player(number, (80, 20), :postbag)
  _ = player.delivers(1)
  player.wastes_days_until(17 - wasted)
  _ = player.delivers(2)
  _ = player.delivers(0)

  story = player.sees("").story()
  expect story.form == true_postbag_card(player.app, [17 + wasted, 7, 12 + wasted])
  expect story.prose
    == "ALL THREE DELIVERED You took {17 + wasted} of your 24 days. The office clerk, reading the same totals, needs {player.app.clerks_days} days."
  expect_next_postbag(edit player, next)
}

test "if the last day delivers only the second, the count has closed" {
  (number, next) = each(numbers)
  var player = Player(number, (80, 20), :postbag)
  _ = player.delivers(2)
  player.wastes_days_until(5)
  _ = player.delivers(0)

  story = player.sees("").story()
  expect story.form == true_postbag_card(player.app, [24, none, 7])
  expect story.prose
    == "THE COUNT HAS CLOSED You took 24 of your 24 days. The office clerk, reading the same totals, needs {player.app.clerks_days} days."
  expect_next_postbag(edit player, next)
}

test "the report has every address though nothing was delivered" (number: u32) {
  var player = Player(number, (80, 20), :postbag)
  player.wastes_days_until(0)
  expect player.sees("").story().form == true_postbag_card(player.app, [none, none, none])
}
