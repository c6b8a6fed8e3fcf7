import ./household { all_facts }

// Calls `visit` with each door in a place.
fn each_door(place: Place, visit: fn(Place)) {
  if place.level is :door { return visit(place) }
  for part in place.parts() { each_door(part, visit) }
}

test "totals add up at every zoom, wherever one goes" (seed: Int, turns: [u8; 7], query: Query) {
  var place = country(seed)
  for turn in turns {
    parts = place.parts()
    for asked in all_facts.map(fact => fact.query()) + [everyone, usual_form.query(), query] {
      expect parts.sum(part => part.total(asked)) == place.total(asked)
    }

    if parts.is_empty() { return }
    place = parts[turn % parts.size]
  }

  expect place.level is :door and place.total(everyone) == 1
}

test "knocking on every door of a country finds everyone once, and one match" {
  set_time_limit(120s)
  whole = country(2027)
  var doors = 0, matches = 0, beekeepers = 0
  each_door(whole, door => {
    household = door.census.groups[0].household
    doors += 1
    if household.trade is :beekeeper {
      beekeepers += 1
      if household.children is :three and household.home is :houseboat { matches += 1 }
    }
  })

  expect doors == whole.total(everyone) and matches == 1
  expect beekeepers == whole.total(Query { trade: :beekeeper })
}

test "a seed always gives the same country, and another gives another" {
  expect country(1).parts() == country(1).parts() and country(1).parts() != country(2).parts()
}

test "no part has the name of the place that contains it" {
  for seed in 0..20 {
    for county in country(seed).parts()[0].parts() {
      for district in county.parts() {
        expect district.name != county.name
        expect district.parts().all(parish => parish.name != district.name)
      }
    }
  }
}

fn street_sizes(place: Place) -> List<Size> {
  if place.level is :street { return [place.total(everyone)] }
  place.parts().flat_map(part => street_sizes(part))
}

// This country once had 15 empty streets, and one of 84 doors.
test "streets are neither empty nor endless" {
  set_time_limit(120s)
  expect street_sizes(country(0)).all(size => 1 <= size <= 60)
}

// In this ward of country 24852, all but one of the households kept bees.
test "the lost household's ward has no empty street" {
  var ward = country(24852)
  for part in [6, 1, 5, 1, 1] { ward = ward.parts()[part] }
  expect ward.total(usual_form.query()) == 1 and street_sizes(ward).all(size => size >= 10)
}
