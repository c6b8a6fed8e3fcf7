// Decides who tends to live in which part of a place. These are only weights, so nothing here can
// change a total, but they're what makes the totals worth reading.
//
// Each part has a pull on each fact, and a household is drawn to it by the product of the pulls on
// its own facts. That goes for the lost household too, so it's likeliest to be where all of its
// traits are common.
import random { Rng }
import ./census { Census, sends_all, tally }
import ./household { Animal, Children, Home, Household, Query, Trade, everyone, usual_form }

pub const part_count = 7

// Bees need meadows and houseboats need water. A part that has both is a lead.
table Ground | has_meadows: Bool | has_water: Bool {
  both       | true              | true
  meadows    | true              | false
  water      | false             | true
  neither    | false             | false
}

// What one part is like. Each list has a pull for each answer to one question.
data Character {
  ground: Ground,
  size: F64,
  trades: List<F64>,
  children: List<F64>,
  homes: List<F64>,
  animals: List<F64>,
}

pub spec fn keeps_neighbors_together(census: Census, rows: [List<Size>]) -> Bool {
  if tally(census.groups, usual_form.query()) > 0 {
    any chosen in 0..part_count {
      sends_all(census.groups, rows, usual_form.kin(), chosen, part_count)
    }
  } else {
    true
  }
}

// Returns a row for each of the census's groups, with a weight for each part.
pub fn weights(census: Census, edit rng: Rng) -> List<List<Size>> {
  claim keeps_neighbors_together(census, result)

  grounds = invent_grounds(census, edit rng)
  characters = grounds.map(ground => invent_character(ground, edit rng))
  var rows = census.groups.map(group => characters.map(part => part.pull_on(group.household)))
  even_out(edit rows, census, characters)

  var whole_rows = rows.map(row => row.map(share => whole_weight(share)))
  keep_neighbors_together(edit whole_rows, census, edit rng)
  whole_rows
}

// On the right trail there are always several leads to choose from. Off it there are few, so that
// a wrong turn soon shows itself.
fn invent_grounds(census: Census, edit rng: Rng) -> List<Ground> {
  // Without bees or without boats there's nothing to keep apart. Crowding the rest into half of the
  // parts at every zoom would end in wards where everyone keeps bees, and half the streets are
  // empty.
  meadows = parts_filled_by(census, Query { trade: :beekeeper })
  water = parts_filled_by(census, Query { home: :houseboat })
  if meadows == 0 or water == 0 { return List.filled(part_count, Ground.both) }

  is_on_trail = census.total(usual_form.query()) > 0
  lead_counts: List<Int> = if is_on_trail { [3, 3, 4] } else { [0, 0, 0, 0, 1] }
  lead_count = max(lead_counts[rng.below(lead_counts.size)], meadows + water - part_count)
  others: [Ground; 7] = [:meadows, :water, :meadows, :water, :neither, :meadows, :water]
  var grounds = List.filled(lead_count, Ground.both) + others[..part_count - lead_count]

  // Where bees or boats are too common for that mix, or together leave no part for `neither`, they
  // get the room that they need.
  if grounds.count(ground => ground.has_meadows) < meadows
      or grounds.count(ground => ground.has_water) < water
      or meadows + water >= part_count {
    for at in lead_count..part_count {
      grounds[at] = if at < meadows { :meadows } else { :water }
    }
  }

  rng.shuffle(edit grounds)
  grounds
}

// How many parts these households would fill by themselves, rounded up.
fn parts_filled_by(census: Census, query: Query) -> Size {
  total = census.total(query)
  if total == 0 { 0 } else { (part_count * total).ceil_div(census.total(everyone)) }
}

// Animals cluster most of all, which rewards the player who works out the smudged line.
fn invent_character(ground: Ground, edit rng: Rng) -> Character {
  Character {
    ground,
    size: 0.9 + 0.2 * rng.float(),
    trades: Trade.all.map(trade => invent_pull(trade.per_mille, edit rng)),
    children: Children.all.map(children => invent_pull(children.per_mille, edit rng)),
    homes: Home.all.map(home => invent_pull(home.per_mille, edit rng)),
    animals: Animal.all.map(animal => invent_pull(animal.per_mille, edit rng).pow(1.4)),
  }
}

// Rare traits cluster, and common ones are spread more evenly.
fn invent_pull(per_mille: Int, edit rng: Rng) -> F64 {
  reach = if per_mille < 100 { 0.9 } else { 0.25 }
  (1.0 + reach * rng.float()).powi(4)
}

fn Character.pull_on(self, household: Household) -> F64 {
  if household.trade is :beekeeper and not @ground.has_meadows { return 0.0 }
  if household.home is :houseboat and not @ground.has_water { return 0.0 }

  @trades[Int(household.trade)] * @children[Int(household.children)] * @homes[Int(household.home)]
    * @animals[Int(household.animal)]
}

// Scales the rows to add up to 1, and the columns so that each part gets about its size. Without
// this, six divisions would leave some streets with hundreds of doors and others with none.
fn even_out(edit rows: [List<F64>], census: Census, characters: [Character]) {
  households_per_size = F64(census.total(everyone)) / float_sum(characters.map(part => part.size))
  for _ in 0..6 {
    for edit row in rows { normalize(edit row) }
    for column, part in characters {
      var expected = 0.0
      for at, group in census.groups { expected += F64(group.count) * rows[at][column] }
      if expected > 0.0 {
        for edit row in rows { row[column] *= part.size * households_per_size / expected }
      }
    }
  }

  for edit row in rows { normalize(edit row) }
}

// A row is all zeros if no part suits its group, which is then empty.
fn normalize(edit row: [F64]) {
  sum = float_sum(row)
  if sum > 0.0 {
    for edit share in row { share /= sum }
  }
}

fn float_sum(numbers: [F64]) -> F64 {
  var sum = 0.0
  for number in numbers { sum += number }
  sum
}

fn whole_weight(share: F64) -> Size {
  (share * 1.0e6).ceil().to_int(0, 1_000_000) else panic("a share is between 0 and 1")
}

// The other beekeepers on houseboats go wherever the lost household does. On their own, each would
// lay a false trail that couldn't be told from the true one until its last day.
fn keep_neighbors_together(edit rows: [List<Size>], census: Census, edit rng: Rng) {
  proved require rows.size == census.groups.size, every row in rows { row.size == part_count }
  claim keeps_neighbors_together(census, rows)

  lost = census.groups.find_where(
    group => group.count > 0 and usual_form.query().matches(group.household)
  ) else return
  chosen = rng.weighted(rows[lost].map(weight => F64(weight))) else panic("the trail has leads")
  for at, group in census.groups {
    if usual_form.kin().matches(group.household) {
      rows[at] = List.filled_by(part_count, column => Size(if column == chosen { 1 } else { 0 }))
    }
  }
}
