// The households of one place, and the two ways to divide them so that no total changes.
import random { Rng }
import ./household { Household, Query, everyone }

// Households that gave the same answers.
pub data Group { household: Household, count: Size }

pub data Census { groups: List<Group> }

// How many of the households match.
pub spec fn tally(groups: [Group], query: Query) -> Int {
  claim result >= 0

  groups.sum(group => if query.matches(group.household) { group.count } else { 0 })
}

spec fn joint_tally(parts: [Census], query: Query) -> Int {
  parts.sum(part => tally(part.groups, query))
}

// The parts have exactly the households of the whole, whatever is asked about them.
pub spec fn adds_up(parts: [Census], whole: Census) -> Bool {
  every query: Query {
    parts.sum(part => tally(part.groups, query)) == tally(whole.groups, query)
  }
}

// The weights send all of the households that match to one part.
pub spec fn sends_all(
  groups: [Group],
  weights: [List<Size>],
  query: Query,
  chosen: Int,
  part_count: Int,
) -> Bool {
  weights.size == groups.size and 0 <= chosen < part_count and every row, group in groups {
    if query.matches(group.household) {
      weights[row].size == part_count and every column, weight in weights[row] {
        weight == if column == chosen { 1 } else { 0 }
      }
    }
  }
}

pub fn Census.total(self, query: Query) -> Size {
  claim result == tally(@groups, query)

  var total = 0
  for group in @groups {
    if query.matches(group.household) { total += group.count }
  }

  total
}

// Divides each group in proportion to its row of `weights`, which has a column for each part. A
// part gets none of a group for which its weight is 0, unless the whole row is.
pub fn Census.share_out(
  self,
  part_count: Size,
  weights: [List<Size>],
  edit rng: Rng,
) -> List<Census> {
  require part_count >= 1
  claim result.size == part_count
  claim adds_up(result, self)

  // Households that are all sent to one part aren't found in any other.
  claim every query: Query {
    every chosen in 0..part_count {
      if sends_all(@groups, weights, query, chosen, part_count) {
        every at, part in result { at == chosen or tally(part.groups, query) == 0 }
      }
    }
  }

  var parts = List<Census>(), rest = copy self
  for column in 0..part_count - 1 {
    invariant rest.groups.size == @groups.size and parts.size == column
    invariant every row, group in rest.groups { group.household == @groups[row].household }
    invariant every query: Query {
      every chosen in 0..part_count {
        if sends_all(@groups, weights, query, chosen, part_count) {
          (every at, part in parts { at == chosen or tally(part.groups, query) == 0 })
            and (column <= chosen or tally(rest.groups, query) == 0)
        }
      }
    }

    counts = List.filled_by(rest.groups.size, row => {
      portion(rest.groups[row].count, weights[row][column], weights[row][column..].sum(), edit rng)
    })

    // Households that are all sent to one part are taken whole in its turn, and left in the others.
    prove every query: Query {
      if sends_all(@groups, weights, query, column, part_count) {
        every row, group in rest.groups {
          if query.matches(group.household) { counts[row] == group.count }
        }
      }
    }

    prove every query: Query {
      every chosen in 0..part_count {
        if chosen != column and sends_all(@groups, weights, query, chosen, part_count) {
          every row, group in rest.groups {
            if query.matches(group.household) { counts[row] == 0 }
          }
        }
      }
    }

    (part, left) = rest.carve(counts)
    parts.push(part)
    rest = left
  }

  parts.push(rest)
  parts
}

// Returns `count * weight / whole`. It's rounded up or down at random, so that a lone household
// goes to each part as often as that part's weight says.
fn portion(count: Size, weight: Size, whole: Size, edit rng: Rng) -> Size {
  claim if weight == 0 { result == 0 } else if weight == whole { result == count }

  if weight == 0 { 0 } else { (count * weight + rng.below(whole)) / whole }
}

// Returns this many households of each group, and then those that are left.
fn Census.carve(self, counts: [Size]) -> (Census, Census) {
  claim every query: Query {
    tally(result.0.groups, query) + tally(result.1.groups, query) == tally(@groups, query)
  }

  claim result.1.groups.size == @groups.size
  claim every at, group in @groups {
    result.1.groups[at].household == group.household
      and result.1.groups[at].count == group.count - counts[at]
  }

  claim every query: Query {
    if every at, group in @groups {
      if query.matches(group.household) { counts[at] == 0 }
    } {
      tally(result.0.groups, query) == 0
    }
  }

  claim every query: Query {
    if every at, group in @groups {
      if query.matches(group.household) { counts[at] == group.count }
    } {
      tally(result.1.groups, query) == 0
    }
  }

  var taken = List<Group>(), left = List<Group>()
  for at, group in @groups {
    if counts[at] > 0 { taken.push(Group { ..group, count: counts[at] }) }
    left.push(Group { ..group, count: group.count - counts[at] })
  }

  (Census { groups: taken }, Census { groups: left })
}

// Gives each household a census of its own, in a random order.
pub fn Census.one_by_one(self, edit rng: Rng) -> List<Census> {
  claim adds_up(result, self)
  claim every part in result { tally(part.groups, everyone) == 1 }

  var parts = List<Census>()
  for at, group in @groups {
    for done in 0..group.count {
      invariant every query: Query {
        joint_tally(parts, query)
          == tally(@groups[..at], query) + if query.matches(group.household) { done } else { 0 }
      }

      parts.insert(rng.below(parts.size + 1), Census { groups: [Group { ..group, count: 1 }] })
    }
  }

  parts
}
