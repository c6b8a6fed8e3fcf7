import ./deadline { clerks_days, days_to_allow }
import ./game { Game }
import ./household { usual_form }
import ./mode { Mode }
import ./place { Place }

test "following the best lead delivers the form in time" (seed: Int) {
  country = place.plain_country(seed)
  days = clerks_days(country)
  var desk = Desk(Game(country, days_to_allow(:plain, days)))
  search(edit desk)
  game = desk.into_game()
  expect game.outcome() is :delivered and game.here().total(usual_form.query()) == 1
  expect game.visited.size == days and game.days_left() >= 1
}

test "following the best leads delivers a whole postbag in time" (seed: Int) {
  country = place.postbag_country(seed)
  days = clerks_days(country)
  var desk = Desk(Game(country, days_to_allow(:postbag, days)))
  search(edit desk)
  game = desk.into_game()
  expect game.outcome() is :delivered and game.delivery_days[2] == days and game.days_left() >= 1
}

fn days_to_deliver(country: Place, clues: [List<Fact>]) -> Size {
  var desk = Desk(Game(country, Size.largest()))
  search_by(edit desk, clues)
  desk.into_game().visited.size
}

// This guards the game's balance, which any change to src/settlement.stet can upset.
test "weighing the totals usually wins in the usual days, and only avoiding zeros seldom does" {
  set_time_limit(120s)
  var with_animal = 0, form_only = 0, guessing = 0
  for seed in 0..200 {
    country = place.plain_country(seed)
    if clerks_days(country) <= Mode.plain.usual_days { with_animal += 1 }
    if days_to_deliver(country, [copy usual_form.facts()[..]]) <= Mode.plain.usual_days {
      form_only += 1
    }

    if days_to_deliver(country, [[]]) <= Mode.plain.usual_days { guessing += 1 }
  }

  expect with_animal >= 160 and with_animal > form_only and guessing <= 60
}

test "weighing the totals usually delivers a postbag in 24 days, and only avoiding zeros seldom does" {
  set_time_limit(120s)
  var weighing = 0, guessing = 0
  for seed in 0..200 {
    country = place.postbag_country(seed)
    if clerks_days(country) <= Mode.postbag.usual_days { weighing += 1 }
    if days_to_deliver(country, [[], [], []]) <= Mode.postbag.usual_days { guessing += 1 }
  }

  expect weighing >= 150 and guessing <= 66
}
