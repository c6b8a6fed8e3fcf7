import ./household { lost_form }

test "the days allowed are more than the clerk needs, and never fewer than usual" {
  expect days_to_allow(7) == 11 and days_to_allow(10) == 11 and days_to_allow(15) == 16
}

test "following the best lead delivers the form in time" (seed: Int) {
  country = place.country(seed)
  clerks_days = days_needed(country)
  animal = Fact.animal(almanac.likely_animals(country.census)[0])
  var search = Game(country, days_to_allow(clerks_days))
  while search.outcome() is :searching {
    if best_lead(search, form_facts[..] + [animal]) is some(part) {
      search.visit(part)
    } else {
      search.zoom_out()
    }
  }

  expect search.outcome() is :delivered and search.here().total(lost_form) == 1
  expect search.visited.size == clerks_days and search.days_left() >= 1
}

// This guards the game's balance, which any change to src/settlement.stet can upset.
test "weighing the totals usually wins in the usual days, and only avoiding zeros seldom does" {
  set_time_limit(120s)
  var with_animal = 0, form_only = 0, guessing = 0
  for seed in 0..200 {
    country = place.country(seed)
    if days_needed(country) <= usual_days { with_animal += 1 }
    if days_to_deliver(country, form_facts) <= usual_days { form_only += 1 }
    if days_to_deliver(country, []) <= usual_days { guessing += 1 }
  }

  expect with_animal >= 160 and with_animal > form_only and guessing <= 60
}
