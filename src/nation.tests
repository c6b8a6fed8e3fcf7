import random
import ./almanac
import ./household { Query, all_facts, everyone }

fn invented(seed: Int) -> Census {
  var rng = random.new(seed)
  invent([usual_form], edit rng)
}

test "one household in millions matches the form" (seed: Int) {
  census = invented(seed)
  expect census.total(everyone) > 2_000_000 and census.total(usual_form.query()) == 1
  expect all_facts.all(fact => census.total(fact.query()) > 10_000)
}

test "no two of the form's facts are enough to pick the household out" (seed: Int) {
  census = invented(seed)
  expect census.total(Query { ..usual_form.query(), trade: none }) > 1
  expect census.total(Query { ..usual_form.query(), children: none }) > 1
  expect census.total(Query { ..usual_form.query(), home: none }) > 1
}

test "the almanac points to one animal, which is the lost household's" {
  var seen = Set<Animal>()
  for seed in 0..500 {
    census = invented(seed)
    [animal] = almanac.likely_animals(almanac.entries(census, usual_form))
      else panic("seed {seed} has no single answer")
    expect census.total(Query { ..usual_form.query(), animal }) == 1
    seen.add(animal)
  }

  expect seen.size == 5
}

fn invented_postbag(seed: Int) -> (List<Form>, Census) {
  var rng = random.new(seed)
  forms = invent_postbag(edit rng)
  (forms, invent(forms, edit rng))
}

test "a postbag has the usual form and two others, with no fact in common" (seed: Int) {
  forms = invented_postbag(seed).0
  expect forms.size == 3 and forms[0] == usual_form
  expect Set.of(forms.flat_map(form => copy form.facts()[..])).size == 9
}

test "any form that has nothing of the usual one's can be second or third" {
  var seconds = Set<Form>(), thirds = Set<Form>()
  for seed in 0..1_000 {
    var rng = random.new(seed)
    forms = invent_postbag(edit rng)
    seconds.add(forms[1])
    thirds.add(forms[2])
  }

  expect seconds.size == 64 and thirds.size == 64
}

test "each of a postbag's forms matches one household, and takes all three facts" (seed: Int) {
  (forms, census) = invented_postbag(seed)
  expect census.total(everyone) > 2_000_000
  for form in forms {
    expect census.total(form.query()) == 1 and census.total(form.kin()) == 3
    expect census.total(Query { ..form.query(), trade: none }) > 1
    expect census.total(Query { ..form.query(), home: none }) > 1
  }
}

test "the almanac points to one animal for each of a postbag's forms, which is its household's" {
  set_time_limit(120s)
  for seed in 0..500 {
    (forms, census) = invented_postbag(seed)
    for form in forms {
      [animal] = almanac.likely_animals(almanac.entries(census, form))
        else panic("seed {seed} has no single answer")
      expect census.total(Query { ..form.query(), animal }) == 1
    }
  }
}
