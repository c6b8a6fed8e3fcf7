// Invents the census of a whole country, in which some traits tend to go together.
import random { Rng }
import ./census { Census, Group, tally }
import ./household {
  Animal, Children, Fact, Form, Home, Household, Query, Trade, are_distinct, usual_form,
}

// How much each of a form's three facts multiplies the chance of keeping one animal.
data Liking { form: Form, animal: Animal, trade: F64, children: F64, home: F64 }

// How many households in a thousand give each answer to the first three questions.
data Shares { trades: List<Int>, children: List<Int>, homes: List<Int> }

// The ranges that a liking's multipliers are drawn from.
const weak = (0.3, 0.7)
const mild = (1.7, 2.2)
const strong = (1.8, 2.7)

// Returns the usual form, and two others.
pub fn invent_postbag(edit rng: Rng) -> List<Form> {
  claim result.size == 3 and result[0] == usual_form and are_distinct(result)

  second = form_unlike([usual_form], edit rng)
  [usual_form, second, form_unlike([usual_form, second], edit rng)]
}

fn form_unlike(forms: [Form], edit rng: Rng) -> Form {
  claim every form in forms {
    form.trade != result.trade and form.children != result.children and form.home != result.home
  }

  trades = Trade.all.filter(trade => forms.all(form => form.trade != trade))
  families = Children.all.filter(children => forms.all(form => form.children != children))
  homes = Home.all.filter(home => forms.all(form => form.home != home))
  Form {
    trade: trades[rng.below(trades.size)],
    children: families[rng.below(families.size)],
    home: homes[rng.below(homes.size)],
  }
}

pub fn invent(forms: [Form], edit rng: Rng) -> Census {
  proved require are_distinct(forms)
  claim every form in forms {
    tally(result.groups, form.query()) == 1 and tally(result.groups, form.kin()) == 3
  }

  population = F64(rng.between(2_200_000, 2_700_000))
  var likings = List<Liking>(), groups = List<Group>()
  for done, form in forms {
    invariant every at, other in forms {
      tally(groups, other.query()) == (if at < done { 1 } else { 0 })
        and tally(groups, other.kin()) == (if at < done { 3 } else { 0 })
    }

    own_likings = invent_likings(form, edit rng)
    groups.append(invent_kin(form, own_likings[0].animal, edit rng))
    likings.append(own_likings)
  }

  shares = shares_for(forms)
  for household in every_household() {
    if not has_rare_trade_and_home(household, forms) {
      share = frequency(household, shares, likings)
      groups.push(Group {
        household,
        count: (population * share).to_int() else panic("it's finite"),
      })
    }
  }

  Census { groups }
}

// Bees and boats don't mix, and nor do any of the forms' trades and homes. So a country has only
// the few of these that `invent_kin` lists.
fn has_rare_trade_and_home(household: Household, forms: [Form]) -> Bool {
  forms.any(form => form.trade == household.trade)
    and forms.any(form => form.home == household.home)
}

// Returns the lost household, and two neighbors who differ from it only in their children.
fn invent_kin(form: Form, animal: Animal, edit rng: Rng) -> List<Group> {
  claim tally(result, form.query()) == 1 and tally(result, form.kin()) == 3
  claim every query: Query {
    if query.trade is some(trade) and trade != form.trade { tally(result, query) == 0 }
  }

  lost = Household { trade: form.trade, children: form.children, home: form.home, animal }
  others = Children.all.filter(children => children != form.children)
  fewer = others[if rng.chance(0.5) { 0 } else { 1 }]
  more = others[if rng.chance(0.5) { 2 } else { 3 }]
  [
    Group { household: lost, count: 1 },
    Group { household: Household { ..lost, children: fewer }, count: 1 },
    Group { household: Household { ..lost, children: more }, count: 1 },
  ]
}

// Every form's trade and home are as rare as the usual form's. Their numbers of children are that
// rare together, or one form's likings would drown out another's in the almanac.
fn shares_for(forms: [Form]) -> Shares {
  Form { trade, children, home } = usual_form
  Shares {
    trades: shares_of(Trade.all.map(each => Fact.trade(each)), forms, trade.per_mille),
    children: shares_of(
      Children.all.map(each => Fact.children(each)),
      forms,
      children.per_mille / forms.size,
    ),
    homes: shares_of(Home.all.map(each => Fact.home(each)), forms, home.per_mille),
  }
}

// Makes the answers that are on a form rare, and shares out the rest in their usual proportions.
fn shares_of(answers: [Fact], forms: [Form], rare: Int) -> List<Int> {
  rest = answers.sum(answer => if answer.is_on(forms) { 0 } else { answer.per_mille() })
  answers.map(answer => {
    if answer.is_on(forms) { rare } else { answer.per_mille() * (1_000 - rare * forms.size) / rest }
  })
}

fn every_household() -> List<Household> {
  var households = List<Household>()
  for trade in Trade.all {
    for children in Children.all {
      for home in Home.all {
        for animal in Animal.all { households.push(Household { trade, children, home, animal }) }
      }
    }
  }

  households
}

// The first animal goes with all three facts. Each of its rivals goes with some of them, often
// more strongly, but not with another.
fn invent_likings(form: Form, edit rng: Rng) -> List<Liking> {
  var animals = Animal.all.filter(animal => animal is not :no_animal)
  rng.shuffle(edit animals)
  patterns = [
    [mild, mild, mild],
    [weak, strong, strong],
    [strong, weak, strong],
    [strong, strong, weak],
    [weak, strong, weak],
  ]

  List.filled_by(animals.size, at => {
    factors = patterns[at].map(((low, high)) => low + (high - low) * rng.float())
    Liking { form, animal: animals[at], trade: factors[0], children: factors[1], home: factors[2] }
  })
}

// The share of the country's households that give exactly these answers.
fn frequency(household: Household, shares: Shares, likings: [Liking]) -> F64 {
  others = shares.trades[Int(household.trade)] * shares.children[Int(household.children)]
    * shares.homes[Int(household.home)]
  var all_animals = 0.0
  for animal in Animal.all {
    all_animals += appeal(Household { ..household, animal }, likings)
  }

  F64(others) / 1.0e9 * appeal(household, likings) / all_animals
}

// How likely this household's animal is, beside the others that it might have kept.
fn appeal(household: Household, likings: [Liking]) -> F64 {
  var weight = F64(household.animal.per_mille)
  for liking in likings {
    if liking.animal != household.animal { continue }
    if household.trade == liking.form.trade { weight *= liking.trade }
    if household.children == liking.form.children { weight *= liking.children }
    if household.home == liking.form.home { weight *= liking.home }
  }

  weight
}
