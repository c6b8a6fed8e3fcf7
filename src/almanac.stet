// What the player can look up about which traits go together, counted from the national census.
import ./census { Census }
import ./household { Animal, Fact, Form, everyone }

// How many times as common `fact` is among the households with `given` as among all households,
// in tenths. It's 10 if the two have nothing to do with each other. Both have to occur.
pub fn lift_in_tenths(census: Census, fact: Fact, given: Fact) -> Int {
  with_both = census.groups.sum(group => {
    has_both = fact.query().matches(group.household) and given.query().matches(group.household)
    if has_both { group.count } else { 0 }
  })

  by_chance = census.total(fact.query()) * census.total(given.query())
  (10 * with_both * census.total(everyone) + by_chance / 2) / by_chance
}

// An animal's lift with each of the form's facts.
pub data Entry { animal: Animal, lifts: List<Int> }

// All that the almanac says about a form.
pub fn entries(census: Census, form: Form) -> List<Entry> {
  Animal.all.map(animal => Entry {
    animal,
    lifts: form.facts().map(given => lift_in_tenths(census, :animal(animal), given)),
  })
}

// The animals that are commoner than usual with every one of the form's facts.
pub fn likely_animals(almanac: [Entry]) -> List<Animal> {
  almanac.filter(entry => entry.lifts.all(tenths => tenths > 10)).map(entry => entry.animal)
}
