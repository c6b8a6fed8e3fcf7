import ./player { Player, back }
import ./true_card { true_plain_card, true_postbag_card }

// The clerk needs 7, 11 and 16 days in these, so they allow 11, 12 and 17.
const countries: List<(u32, Size, Size)> = [(3, 7, 11), (2027, 11, 12), (2325, 16, 17)]

// In both of these postbags, the households live in three districts.
const postbags: List<(u32, u32)> = [(3, 4), (u32.max_value(), 0)]

fn expect_next_postbag(edit player: Player, number: u32) {
  story = player.sees("n").story()
  expect story.prose.starts_with("A POSTBAG OF THREE FORMS ")
  expect story.form[0].ends_with(" Postbag no. {number}")
  expect player.app == App(number, :postbag)
}

test "a delivery's report has the address, the animal, and the player's days and the clerk's" {
  (number, clerks, allowed) = each(countries)
  wasted = each(0, 2, allowed - 7)
  var player = Player(number, (80, 20))
  for step in 0..7 {
    // The wasted days are spread over the seven levels.
    for _ in 0..(wasted + step) / 7 {
      part = player.wrong_part() else panic("there are six")
      _ = player.types(player.keys_to(part) + if step == 6 { "\r" } else { "\r{back}" })
    }

    _ = player.goes_right()
  }

  story = player.sees("").story()
  expect story.form == true_plain_card(player.app)
  expect story.prose.starts_with("DELIVERED ")
  expect story.prose.contains("followed by {story.form[5].trim_prefix("Animal ")}.")
  expect story.prose.ends_with(
    "You took {7 + wasted} of your {allowed} days. The office clerk, reading the same totals, needs {clerks} days. Everyone in {player.app.game.country().name} has been counted."
  )
}

test "a closed count's report has the address, how far the player got, and the clerk's days" {
  (number, clerks, _) = each(countries)
  depth = each(0..=6)
  var player = Player(number, (80, 20))
  for _ in 0..depth { _ = player.goes_right() }
  reached = copy player.app.game.here()

  // The days run out somewhere else, so the report has to look back for the furthest place.
  player.wastes_days_until(0)

  story = player.sees("").story()
  kinds = ["province", "county", "district", "parish", "ward", "street"]
  how_far = if depth == 0 {
    "You never tried the right province, {story.form[10]}."
  } else {
    "You got as far as the right {kinds[depth - 1]}, {reached.name}."
  }

  expect story.form == true_plain_card(player.app)
  expect story.prose.starts_with("THE COUNT HAS CLOSED ")
  expect story.prose.ends_with(
    "{how_far} The office clerk, reading the same totals, needs {clerks} days."
  )
}

test "the third delivery wins, even on the last day" {
  (number, next) = each(postbags)
  wasted = each(0, 7)
  var player = Player(number, (80, 20), :postbag)
  _ = player.delivers(1)
  player.wastes_days_until(17 - wasted)
  _ = player.delivers(2)
  _ = player.delivers(0)

  story = player.sees("").story()
  expect story.form == true_postbag_card(player.app, [17 + wasted, 7, 12 + wasted])
  expect story.prose
    == "ALL THREE DELIVERED You took {17 + wasted} of your 24 days. The office clerk, reading the same totals, needs {player.app.clerks_days} days."
  expect_next_postbag(edit player, next)
}

test "if the last day delivers only the second, the count has closed" {
  (number, next) = each(postbags)
  var player = Player(number, (80, 20), :postbag)
  _ = player.delivers(2)
  player.wastes_days_until(5)
  _ = player.delivers(0)

  story = player.sees("").story()
  expect story.form == true_postbag_card(player.app, [24, none, 7])
  expect story.prose
    == "THE COUNT HAS CLOSED You took 24 of your 24 days. The office clerk, reading the same totals, needs {player.app.clerks_days} days."
  expect_next_postbag(edit player, next)
}

test "the report has every address though nothing was delivered" (number: u32) {
  var player = Player(number, (80, 20), :postbag)
  player.wastes_days_until(0)
  expect player.sees("").story().form == true_postbag_card(player.app, [none, none, none])
}

test "a win's title is as green as a delivered form's tick, and n is offered" {
  var plain = Player(2027, (80, 20)), postbag = Player(2024, (80, 20), :postbag)
  _ = postbag.delivers(0)
  green = postbag.sees("").color_of("✓1")
  expect green == :rgb(140, 224, 130)

  one = plain.takes_rows([4, 5, 5, 5, 2, 2, 7])
  expect one.color_of("DELIVERED") == green and one.keys() == "n next country  q quit"
  expect one.story().form[7..]
    == ["No. 7, Ginger Way", "Kilnwick, Inkworth", "Nettlestead, Rookholt", "Pelenland"]

  for form in 1..3 { _ = postbag.delivers(form) }
  three = postbag.sees("")
  expect three.story().prose.starts_with("ALL THREE DELIVERED ")
  expect three.color_of("DELIVERED") == green and three.keys() == "n next postbag  q quit"
}

test "a closed count's title is as red as the days' warning" {
  var player = Player(2027, (80, 20))
  _ = player.takes_rows([4, 5, 5, 5, 2, 2])
  red = player.takes_rows([1, 2, 3, 4, 5]).color_of("left")
  report = player.takes_rows([6])
  expect report.color_of("CLOSED") == red and red == alarm.color()
  expect report.story().prose.starts_with(
    "THE COUNT HAS CLOSED The address turns up a week later, stuck to the lid of a honey jar. You got as far as the right street, Ginger Way."
  )
}
