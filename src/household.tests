test "a household has one fact for each question" (household: Household) {
  facts = all_facts.filter(fact => fact.query().matches(household))
  expect facts == [
    :animal(household.animal),
    :children(household.children),
    :trade(household.trade),
    :home(household.home),
  ]
}

test "the form matches the households that have all of its facts" {
  household = Household {
    trade: each(Trade.all),
    children: each(Children.all),
    home: each(Home.all),
    animal: each(:goose, :no_animal),
  }

  expect lost_form.matches(household) == form_facts.all(fact => fact.query().matches(household))
}

test "a household is described in the form's words" {
  household = Household { trade: :beekeeper, children: :three, home: :houseboat, animal: :goose }
  expect household.description() == "a beekeeper, three children, a houseboat and a goose"
}
