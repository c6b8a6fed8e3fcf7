test "a household has one fact for each question" (household: Household) {
  facts = all_facts.filter(fact => fact.query().matches(household))
  expect facts == [
    :animal(household.animal),
    :children(household.children),
    :trade(household.trade),
    :home(household.home),
  ]
}

test "the form matches the households that have all of its facts" {
  household = Household {
    trade: each(Trade.all),
    children: each(Children.all),
    home: each(Home.all),
    animal: each(:goose, :no_animal),
  }

  expect usual_form.query().matches(household)
    == usual_form.facts().all(fact => fact.query().matches(household))
}

test "a household is described in the form's words" {
  household = Household { trade: :beekeeper, children: :three, home: :houseboat, animal: :goose }
  expect household.description() == "a beekeeper, three children, a houseboat and a goose"
}

// The tests of the screen take these words from the tables, so they can't see two that are swapped.
test "each fact goes by its own words" {
  expect Trade.all.map(trade => "{trade.name}: {trade.phrase}, {trade.title}, {trade.heading}") == [
    "beekeeper: a beekeeper, beekeepers, bees",
    "clockmaker: a clockmaker, clockmakers, clocks",
    "weaver: a weaver, weavers, looms",
    "shopkeeper: a shopkeeper, shopkeepers, shops",
    "farmer: a farmer, farmers, farms",
  ]

  for count, children in Children.all {
    expect children.heading.starts_with("{count} kid") and children.title == children.phrase
    expect children.phrase.starts_with(if count == 0 { "no " } else { children.name })
  }

  for home in Home.all {
    expect home.phrase.ends_with(" {home.name}") and home.title == "{home.name}s"
    expect home.title.contains(home.heading.trim_suffix("s."))
  }

  expect Animal.all.map(
    animal => "{animal.name}: {animal.phrase}, {animal.title}, {animal.heading}"
  )
    == [
      "cat: a cat, cats, cats",
      "dog: a dog, dogs, dogs",
      "goat: a goat, goats, goats",
      "goose: a goose, geese, geese",
      "pony: a pony, ponies, ponies",
      "no_animal: no animal, no animal, no pet",
    ]
}
