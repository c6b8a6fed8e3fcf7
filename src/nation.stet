// Invents the census of a whole country, in which some traits tend to go together.
import random { Rng }
import ./census { Census, Group, tally }
import ./household { Animal, Children, Home, Household, Trade, usual_form }

// How much each of the form's three facts multiplies the chance of keeping one animal.
data Liking { animal: Animal, trade: F64, children: F64, home: F64 }

// The ranges that those multipliers are drawn from.
const weak = (0.3, 0.7)
const mild = (1.7, 2.2)
const strong = (1.8, 2.7)

pub fn invent(edit rng: Rng) -> Census {
  claim tally(result.groups, usual_form.query()) == 1
    and tally(result.groups, usual_form.kin()) == 3

  population = F64(rng.between(2_200_000, 2_700_000))
  likings = invent_likings(edit rng)
  var groups = moored_neighbors(likings[0].animal, edit rng)
  for household in every_household() {
    if not is_moored_beekeeper(household) {
      count = (population * frequency(household, likings)).to_int() else panic("it's finite")
      groups.push(Group { household, count })
    }
  }

  Census { groups }
}

// Bees and boats don't mix, so a country has only the few of these that `moored_neighbors` lists.
pub fn is_moored_beekeeper(household: Household) -> Bool {
  household.trade is :beekeeper and household.home is :houseboat
}

// Returns the lost household, and two neighbors who differ from it only in their children.
fn moored_neighbors(animal: Animal, edit rng: Rng) -> List<Group> {
  claim tally(result, usual_form.query()) == 1 and tally(result, usual_form.kin()) == 3

  lost = Household { trade: :beekeeper, children: :three, home: :houseboat, animal }
  fewer: Children = if rng.chance(0.5) { :zero } else { :one }
  close: Children = if rng.chance(0.5) { :two } else { :four }
  [
    Group { household: lost, count: 1 },
    Group { household: Household { ..lost, children: fewer }, count: 1 },
    Group { household: Household { ..lost, children: close }, count: 1 },
  ]
}

fn every_household() -> List<Household> {
  var households = List<Household>()
  for trade in Trade.all {
    for children in Children.all {
      for home in Home.all {
        for animal in Animal.all { households.push(Household { trade, children, home, animal }) }
      }
    }
  }

  households
}

// The first animal goes with all three facts. Each of its rivals goes with some of them, often
// more strongly, but not with another.
fn invent_likings(edit rng: Rng) -> List<Liking> {
  var animals = Animal.all.filter(animal => animal is not :no_animal)
  rng.shuffle(edit animals)
  patterns = [
    [mild, mild, mild],
    [weak, strong, strong],
    [strong, weak, strong],
    [strong, strong, weak],
    [weak, strong, weak],
  ]

  List.filled_by(animals.size, at => {
    factors = patterns[at].map(((low, high)) => low + (high - low) * rng.float())
    Liking { animal: animals[at], trade: factors[0], children: factors[1], home: factors[2] }
  })
}

// The share of the country's households that give exactly these answers.
fn frequency(household: Household, likings: [Liking]) -> F64 {
  others = household.trade.per_mille * household.children.per_mille * household.home.per_mille
  var all_animals = 0.0
  for animal in Animal.all {
    all_animals += appeal(Household { ..household, animal }, likings)
  }

  F64(others) / 1.0e9 * appeal(household, likings) / all_animals
}

// How likely this household's animal is, beside the others that it might have kept.
fn appeal(household: Household, likings: [Liking]) -> F64 {
  var weight = F64(household.animal.per_mille)
  if likings.first_where(liking => liking.animal == household.animal) is some(liking) {
    if household.trade is :beekeeper { weight *= liking.trade }
    if household.children is :three { weight *= liking.children }
    if household.home is :houseboat { weight *= liking.home }
  }

  weight
}
