import ./census { Group }
import ./household { Household }

test "a lift compares a fact's share among some households with its share among all" {
  keeper = Household { trade: :beekeeper, children: :one, home: :villa, animal: :goose }
  farmer = Household { ..keeper, trade: :farmer }
  census = Census {
    groups: [
      Group { household: keeper, count: 5 },
      Group { household: Household { ..keeper, animal: :cat }, count: 5 },
      Group { household: farmer, count: 15 },
      Group { household: Household { ..farmer, animal: :cat }, count: 75 },
    ],
  }

  // Half of the beekeepers have a goose, and a fifth of everyone.
  expect lift_in_tenths(census, :animal(:goose), :trade(:beekeeper)) == 25
  expect lift_in_tenths(census, :animal(:cat), :trade(:beekeeper)) == 6
  expect lift_in_tenths(census, :home(:villa), :trade(:beekeeper)) == 10
  expect lift_in_tenths(census, :trade(:farmer), :trade(:beekeeper)) == 0
}
