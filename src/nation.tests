import random
import ./almanac
import ./household { Query, all_facts, everyone }

fn invented(seed: Int) -> Census {
  var rng = random.new(seed)
  invent(edit rng)
}

test "one household in millions matches the form" (seed: Int) {
  census = invented(seed)
  expect census.total(everyone) > 2_000_000 and census.total(usual_form.query()) == 1
  expect all_facts.all(fact => census.total(fact.query()) > 10_000)
}

test "no two of the form's facts are enough to pick the household out" (seed: Int) {
  census = invented(seed)
  expect census.total(Query { ..usual_form.query(), trade: none }) > 1
  expect census.total(Query { ..usual_form.query(), children: none }) > 1
  expect census.total(Query { ..usual_form.query(), home: none }) > 1
}

test "the almanac points to one animal, which is the lost household's" {
  var seen = Set<Animal>()
  for seed in 0..500 {
    census = invented(seed)
    [animal] =
      almanac.likely_animals(almanac.entries(census)) else panic("seed {seed} has no single answer")
    expect census.total(Query { ..usual_form.query(), animal }) == 1
    seen.add(animal)
  }

  expect seen.size == 5
}
