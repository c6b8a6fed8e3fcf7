import ./census { Census, Group }
import ./household { Household, everyone }
import ./search_page

test "the selection wraps around, and comes back to the place that was left" {
  var app = App(1)
  app.move_selection(-1)
  expect app.selected == 6
  app.visit_selected()
  expect app.game.address == [6] and app.selected == 0
  app.zoom_out()
  expect app.game.address == [] and app.selected == 6
}

test "any fact can tint the map" {
  var app = App(1)
  fact = each(all_facts)
  app.choose_fact(fact)
  expect app.tint() == fact and app.columns()[..3] == usual_form.facts()
}

test "stepping through the spare facts goes both ways" {
  var app = App(1)
  app.step_spare_fact(1)
  expect app.tint() == :animal(:cat)
  app.step_spare_fact(-2)
  expect app.tint() == :home(:cottage)
}

// Chance could leave a street empty, though a survey of 100 countries found none.
test "a street where nobody lives can be shown, and takes no days" {
  empty = Place {
    name: "Ghost Lane",
    level: :street,
    seed: 0,
    census: Census { groups: [] },
    forms: [usual_form],
  }

  var app = App { ..App(1), game: Game(empty, 11) }
  app.move_selection(1)
  app.visit_selected()
  screen = search_page.draw(app, 80, 24).text()
  expect screen.contains("Nobody lives here") and screen.contains("11 days left")
}

test "a street of one household is described in the singular" {
  household = Household { trade: :farmer, children: :one, home: :cottage, animal: :cat }
  census = Census { groups: [Group { household, count: 1 }] }
  ward = Place { name: "Inkworth", level: :ward, seed: 0, census, forms: [usual_form] }
  var app = App { ..App(1), game: Game(ward, 11) }
  street = app.game.parts.find_where(part => part.total(everyone) == 1) else panic("it has one")
  app.move_selection(street)
  expect search_page.draw(app, 80, 24).text().contains(" is a street of 1 household. ")
  app.visit_selected()
  expect search_page.draw(app, 80, 24).text().contains(" 1 door ")
}

test "chosen days change nothing but the deadline" (number: u32, mode: Mode, days: ChosenDays) {
  (usual, chosen) = (App(number, mode), App(number, mode, days))
  game = Game(usual.game.country(), max(days, usual.clerks_days))
  expect chosen == App { ..usual, chosen_days: days, game }
}

// The clerk needs 7, 11, 8 and 9 days in these countries.
test "each next game goes by the days that were chosen, and not by those of the last game" {
  cases: List<(ChosenDays?, List<Size>)> = [
    (none, [11, 12, 11, 11]),
    (7, [7, 11, 8, 9]),
    (9, [9, 11, 9, 9]),
  ]

  (chosen_days, deadlines) = each(cases)
  var app = App(2026, :plain, chosen_days)
  for days in deadlines {
    expect app.game.days_allowed == days
    app.next_game()
  }
}

test "asking for the fewest days never gives a game that can't be won" (number: u32, mode: Mode) {
  app = App(number, mode, 7)
  order: List<Size> = if mode is :plain { [0] } else { [2, 0, 1] }
  expect straight.go_straight(app.game.country(), app.game.days_allowed, order).is_won()
}
