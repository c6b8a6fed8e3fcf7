// Decides who tends to live in which part of a place. These are only weights, so nothing here can
// change a total, but they're what makes the totals worth reading.
//
// Each part has a pull on each fact, and a household is drawn to it by the product of the pulls on
// its own facts. That goes for a lost household too, so it's likeliest to be where all of its
// traits are common.
import random { Rng }
import ./census { Census, sends_all, tally }
import ./household {
  Animal, Children, Fact, Form, Home, Household, Query, Trade, are_distinct, everyone,
}

pub const part_count = 7

// Whether the lost households in a place all go to one of its parts, each to a different one, or
// wherever their own traits take them.
pub type Spread = together | apart | free

pub table may_go(spread: Spread, is_same_part: Bool) -> Bool {
  :together | false => false
  :apart    | true  => false
  _         | _     => true
}

// Whether a part suits a form's trade and its home, as meadows suit bees and water suits
// houseboats. A part that suits both is a lead.
table Ground | suits_trade: Bool | suits_home: Bool {
  both       | true              | true
  trade_only | true              | false
  home_only  | false             | true
  neither    | false             | false
}

// What one part is like. It has a ground for each form, and a pull for each answer to each
// question.
data Character {
  grounds: List<Ground>,
  size: F64,
  trades: List<F64>,
  children: List<F64>,
  homes: List<F64>,
  animals: List<F64>,
}

// The weights send each lost household that lives here to the part that's chosen for it, with its
// kin.
pub spec fn follows(rows: [List<Size>], census: Census, forms: [Form], chosen: [Size?]) -> Bool {
  chosen.size == forms.size and every at, form in forms {
    if chosen[at] is some(part) {
      sends_all(census.groups, rows, form.kin(), part, part_count)
    } else {
      tally(census.groups, form.query()) == 0
    }
  }
}

pub spec fn is_spread(chosen: [Size?], spread: Spread) -> Bool {
  every i, a in chosen {
    every j, b in chosen { i == j or a is none or b is none or may_go(spread, a == b) }
  }
}

// Returns a row for each of the census's groups, with a weight for each part.
pub fn weights(census: Census, forms: [Form], spread: Spread, edit rng: Rng) -> List<List<Size>> {
  claim if are_distinct(forms) {
    any chosen: List<Size?> {
      follows(result, census, forms, chosen) and is_spread(chosen, spread)
    }
  }

  // Households that go together need a part that's a lead for all of them.
  grounds = if spread is :together {
    List.filled(forms.size, invent_grounds(census, forms[0], edit rng))
  } else {
    forms.map(form => invent_grounds(census, form, edit rng))
  }

  characters = List.filled_by(part_count, part => {
    invent_character(grounds.map(own => own[part]), forms, edit rng)
  })

  var rows =
    census.groups.map(group => { characters.map(part => part.pull_on(group.household, forms)) })

  even_out(edit rows, census, characters)

  var whole_rows = rows.map(row => row.map(share => whole_weight(share)))
  lost_rows = forms.map(form => lost_row(whole_rows, census, form))
  chosen = choose_parts(lost_rows, spread, edit rng)
  keep_neighbors_together(edit whole_rows, census, forms, chosen)
  whole_rows
}

// On the right trail there are always several leads to choose from. Off it there are few, so that
// a wrong turn soon shows itself.
fn invent_grounds(census: Census, form: Form, edit rng: Rng) -> List<Ground> {
  // If nobody has the trade, or nobody the home, there's nothing to keep apart. Crowding the rest
  // into half of the parts at every zoom would end in wards where everyone has one trade, and half
  // the streets are empty.
  trade_parts = parts_filled_by(census, Query { trade: form.trade })
  home_parts = parts_filled_by(census, Query { home: form.home })
  if trade_parts == 0 or home_parts == 0 { return List.filled(part_count, Ground.both) }

  is_on_trail = census.total(form.query()) > 0
  lead_counts: List<Int> = if is_on_trail { [3, 3, 4] } else { [0, 0, 0, 0, 1] }
  lead_count = max(lead_counts[rng.below(lead_counts.size)], trade_parts + home_parts - part_count)
  others: [Ground; 7] = [
    :trade_only,
    :home_only,
    :trade_only,
    :home_only,
    :neither,
    :trade_only,
    :home_only,
  ]
  var grounds = List.filled(lead_count, Ground.both) + others[..part_count - lead_count]

  // Where the trade or the home is too common for that mix, or together they leave no part for
  // `neither`, they get the room that they need.
  if grounds.count(ground => ground.suits_trade) < trade_parts
      or grounds.count(ground => ground.suits_home) < home_parts
      or trade_parts + home_parts >= part_count {
    for at in lead_count..part_count {
      grounds[at] = if at < trade_parts { :trade_only } else { :home_only }
    }
  }

  rng.shuffle(edit grounds)
  grounds
}

// How many parts these households would fill by themselves, rounded up.
fn parts_filled_by(census: Census, query: Query) -> Size {
  total = census.total(query)
  if total == 0 { 0 } else { (part_count * total).ceil_div(census.total(everyone)) }
}

// Animals cluster most of all, which rewards the player who works out the smudged line.
fn invent_character(take grounds: List<Ground>, forms: [Form], edit rng: Rng) -> Character {
  Character {
    grounds,
    size: 0.9 + 0.2 * rng.float(),
    trades: Trade.all.map(trade => invent_pull(:trade(trade), forms, edit rng)),
    children: Children.all.map(children => invent_pull(:children(children), forms, edit rng)),
    homes: Home.all.map(home => invent_pull(:home(home), forms, edit rng)),
    animals: Animal.all.map(animal => invent_pull(:animal(animal), forms, edit rng).pow(1.4)),
  }
}

// Rare traits cluster, and common ones are spread more evenly. Whatever is on a form is rare.
fn invent_pull(fact: Fact, forms: [Form], edit rng: Rng) -> F64 {
  reach = if fact.per_mille() < 100 or fact.is_on(forms) { 0.9 } else { 0.25 }
  (1.0 + reach * rng.float()).powi(4)
}

fn Character.pull_on(self, household: Household, forms: [Form]) -> F64 {
  for at, form in forms {
    if household.trade == form.trade and not @grounds[at].suits_trade { return 0.0 }
    if household.home == form.home and not @grounds[at].suits_home { return 0.0 }
  }

  @trades[Int(household.trade)] * @children[Int(household.children)] * @homes[Int(household.home)]
    * @animals[Int(household.animal)]
}

// Scales the rows to add up to 1, and the columns so that each part gets about its size. Without
// this, six divisions would leave some streets with hundreds of doors and others with none.
fn even_out(edit rows: [List<F64>], census: Census, characters: [Character]) {
  households_per_size = F64(census.total(everyone)) / float_sum(characters.map(part => part.size))
  for _ in 0..6 {
    for edit row in rows { normalize(edit row) }
    for column, part in characters {
      var expected = 0.0
      for at, group in census.groups { expected += F64(group.count) * rows[at][column] }
      if expected > 0.0 {
        for edit row in rows { row[column] *= part.size * households_per_size / expected }
      }
    }
  }

  for edit row in rows { normalize(edit row) }
}

// A row is all zeros if no part suits its group, which is then empty.
fn normalize(edit row: [F64]) {
  sum = float_sum(row)
  if sum > 0.0 {
    for edit share in row { share /= sum }
  }
}

fn float_sum(numbers: [F64]) -> F64 {
  var sum = 0.0
  for number in numbers { sum += number }
  sum
}

fn whole_weight(share: F64) -> Size {
  (share * 1.0e6).ceil().to_int(0, 1_000_000) else panic("a share is between 0 and 1")
}

// The weights of a form's household, if it lives in this place.
fn lost_row(rows: [List<Size>], census: Census, form: Form) -> List<Size>? {
  claim (result is not none) == (tally(census.groups, form.query()) > 0)

  at = try census.groups.find_where(group => {
    group.count > 0 and form.query().matches(group.household)
  })

  copy rows[at]
}

// Chooses a part for each lost household that lives in this place.
fn choose_parts(lost_rows: [List<Size>?], spread: Spread, edit rng: Rng) -> List<Size?> {
  claim result.size == lost_rows.size and is_spread(result, spread)
  claim every at, chosen in result {
    if chosen is some(part) { part < part_count } else { lost_rows[at] is none }
  }

  var chosen = List<Size?>()
  for at, row in lost_rows {
    if row is none {
      chosen.push(none)
      continue
    }

    open = List
      .filled_by(part_count, part => Size(part))
      .filter(part => chosen.all(other => other is none or may_go(spread, other == part)))
    party = if spread is :together { lost_rows } else { lost_rows[at..at + 1] }
    chances = open.map(part => chance_of(part, party))

    // The trail has three leads or more, so one is left even if the other households took two.
    chosen.push(open[rng.weighted(chances) else panic("the trail has leads")])
  }

  chosen
}

// How likely these households are to go to a part all together, beside the other parts.
fn chance_of(part: Size, rows: [List<Size>?]) -> F64 {
  var chance = 1.0
  for row in rows {
    if row is some(weights) { chance *= F64(weights[part]) }
  }

  chance
}

// The others with a form's trade and home go wherever its household does. On their own, each would
// lay a false trail that couldn't be told from the true one until its last day.
fn keep_neighbors_together(
  edit rows: [List<Size>],
  census: Census,
  forms: [Form],
  chosen: [Size?],
) {
  proved require rows.size == census.groups.size, chosen.size == forms.size
  proved require every part in chosen { (part else 0) < part_count }
  claim if are_distinct(forms) {
    every at, form in forms {
      if chosen[at] is some(part) { sends_all(census.groups, rows, form.kin(), part, part_count) }
    }
  }

  for at, group in census.groups {
    invariant if are_distinct(forms) {
      every own, form in forms {
        if chosen[own] is some(part) {
          sends_all(census.groups[..at], rows[..at], form.kin(), part, part_count)
        }
      }
    }

    form = forms.find_where(form => form.kin().matches(group.household)) else continue
    if chosen[form] is some(part) {
      rows[at] = List.filled_by(part_count, column => Size(if column == part { 1 } else { 0 }))
    }
  }
}
