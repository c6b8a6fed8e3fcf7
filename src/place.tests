import ./household { Household, all_facts }

// Calls `visit` with each door in a place.
fn each_door(place: Place, visit: fn(Place)) {
  if place.level is :door { return visit(place) }
  for part in place.parts() { each_door(part, visit) }
}

test "totals add up at every zoom, wherever one goes" (seed: Int, turns: [u8; 7], query: Query) {
  var place = plain_country(seed)
  for turn in turns {
    parts = place.parts()
    for asked in all_facts.map(fact => fact.query()) + [everyone, usual_form.query(), query] {
      expect parts.sum(part => part.total(asked)) == place.total(asked)
    }

    if parts.is_empty() { return }
    place = parts[turn % parts.size]
  }

  expect place.level is :door and place.total(everyone) == 1
}

test "knocking on every door of a country finds everyone once, and one match" {
  set_time_limit(120s)
  whole = plain_country(2027)
  var doors = 0, matches = 0, beekeepers = 0
  each_door(whole, door => {
    household = door.census.groups[0].household
    doors += 1
    if household.trade is :beekeeper {
      beekeepers += 1
      if household.children is :three and household.home is :houseboat { matches += 1 }
    }
  })

  expect doors == whole.total(everyone) and matches == 1
  expect beekeepers == whole.total(Query { trade: :beekeeper })
}

test "a seed always gives the same country, and another gives another" {
  expect plain_country(1).parts() == plain_country(1).parts()
    and plain_country(1).parts() != plain_country(2).parts()
}

test "no part has the name of the place that contains it" {
  for seed in 0..20 {
    for county in plain_country(seed).parts()[0].parts() {
      for district in county.parts() {
        expect district.name != county.name
        expect district.parts().all(parish => parish.name != district.name)
      }
    }
  }
}

fn street_sizes(place: Place) -> List<Size> {
  if place.level is :street { return [place.total(everyone)] }
  place.parts().flat_map(part => street_sizes(part))
}

// This country once had 15 empty streets, and one of 84 doors.
test "streets are neither empty nor endless" {
  set_time_limit(120s)
  expect street_sizes(plain_country(0)).all(size => 1 <= size <= 60)
}

// In this ward of country 24852, all but one of the households kept bees.
test "the lost household's ward has no empty street" {
  var ward = plain_country(24852)
  for part in [6, 1, 5, 1, 1] { ward = ward.parts()[part] }
  expect ward.total(usual_form.query()) == 1 and street_sizes(ward).all(size => size >= 10)
}

// The row of each place on the way to a form's household, down to its door.
fn way_to(country: Place, form: Form) -> List<Size> {
  var place = copy country, way = List<Size>()
  while place.level is not :door {
    parts = place.parts()
    row = parts.find_where(part => part.total(form.query()) > 0) else panic("it's in no part")
    way.push(row)
    place = parts[row]
  }

  way
}

test "a postbag's households live in one county, on three streets, each with its kin" {
  set_time_limit(120s)
  var longest_shared = Set<Int>()
  for seed in 0..150 {
    whole = postbag_country(seed)
    ways = whole.forms.map(form => way_to(whole, form))
    counts = List.filled_by(7, depth => Set.of(ways.map(way => copy way[..depth])).size)
    expect counts[2] == 1 and counts[6] == 3
    longest_shared.add(counts.count(count => count < 3) - 1)

    for at, form in whole.forms {
      var street = copy whole
      for row in ways[at][..6] { street = street.parts()[row] }
      expect street.total(form.kin()) == 3
    }
  }

  // Two of them may share nothing more, or a district, a parish or, as in 102, a ward.
  expect longest_shared == Set.of([2, 3, 4, 5])
}

test "a postbag's totals add up at every zoom" (seed: Int, turns: [u8; 7], query: Query) {
  var place = postbag_country(seed)
  trail = way_to(place, place.forms[turns[0] % 3])
  for depth, turn in turns {
    parts = place.parts()
    for asked in all_facts.map(fact => fact.query()) + [everyone, query] {
      expect parts.sum(part => part.total(asked)) == place.total(asked)
    }

    place = parts[if depth < turns[1] % 8 { trail[depth] } else { turn % parts.size }]
  }

  expect place.level is :door and place.total(everyone) == 1
}

test "knocking on every door of a postbag's country finds one match for each form" {
  set_time_limit(120s)
  whole = postbag_country(2027)
  var doors = 0, matches = [0, 0, 0]
  each_door(whole, door => {
    Household { trade, children, home, .. } = door.census.groups[0].household
    doors += 1
    if whole.forms.find(Form { trade, children, home }) is some(form) { matches[form] += 1 }
  })

  expect doors == whole.total(everyone) and matches == [1, 1, 1]
}

test "a number always gives the same postbag, and another gives another" {
  expect postbag_country(1) == postbag_country(1) and postbag_country(1) != postbag_country(2)
}

// Three forms' trades and homes all need room here.
test "the streets of a postbag's county are neither empty nor endless" {
  set_time_limit(120s)
  whole = postbag_country(each(0..12))
  way = way_to(whole, usual_form)
  expect street_sizes(whole.parts()[way[0]].parts()[way[1]]).all(size => 1 <= size <= 60)
}
