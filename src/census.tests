import random

const keeper = Household { trade: :beekeeper, children: :three, home: :houseboat, animal: :cat }
const farmer = Household { trade: :farmer, children: :three, home: :cottage, animal: :dog }

fn census_of(keepers: Size, farmers: Size) -> Census {
  Census {
    groups: [
      Group { household: keeper, count: keepers },
      Group { household: farmer, count: farmers },
    ],
  }
}

test "a total counts the households that match" {
  census = census_of(2, 30)
  expect census.total(everyone) == 32 and census.total(Query { children: :three }) == 32
  expect census.total(Query { home: :houseboat }) == 2
  expect census.total(Query { home: :houseboat, animal: :dog }) == 0
}

test "each group is shared out by its own weights" (seed: Int) {
  var rng = random.new(seed)
  parts = census_of(60, 100).share_out(3, [[1, 2, 0], [0, 1, 4]], edit rng)
  expect parts.map(part => part.total(Query { trade: :beekeeper })) == [20, 40, 0]
  expect parts.map(part => part.total(Query { trade: :farmer })) == [0, 20, 80]
}

test "a lone household goes to each part as often as its weight says" {
  var rng = random.new(1), visits = [0, 0, 0]
  for _ in 0..10_000 {
    parts = census_of(1, 0).share_out(3, [[1, 6, 3], [1, 1, 1]], edit rng)
    for at, part in parts { visits[at] += part.total(everyone) }
  }

  expect visits.map(count => (count + 250) / 500 * 500) == [1_000, 6_000, 3_000]
}

test "nobody is lost, even with weights of 0" (rows: [([u8; 3], Household, u16)], query: Query) {
  var rng = random.new(rows.size)
  census = Census { groups: rows.map(((_, household, count)) => Group { household, count }) }
  weights = rows.map(((row, _, _)) => row.map(weight => Size(weight)))
  parts = census.share_out(3, weights, edit rng)
  expect parts.sum(part => part.total(query)) == census.total(query)
}

test "one by one, each household is by itself" (keepers: u8, farmers: u8, seed: Int) {
  var rng = random.new(seed)
  parts = census_of(keepers, farmers).one_by_one(edit rng)
  expect parts.all(part => part.total(everyone) == 1)
  expect parts.count(part => part.groups[0].household == keeper) == keepers
  expect parts.count(part => part.groups[0].household == farmer) == farmers
}
