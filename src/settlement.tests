import random
import ./census { Group }
import ./household { usual_form }
import ./nation

fn provinces(seed: Int) -> List<Census> {
  var rng = random.new(seed)
  whole = nation.invent([usual_form], edit rng)
  whole.share_out(part_count, weights(whole, [usual_form], :free, edit rng), edit rng)
}

fn is_lead(part: Census) -> Bool {
  part.total(Query { trade: :beekeeper }) > 0 and part.total(Query { home: :houseboat }) > 0
}

test "the parts are of about the same size" (seed: Int) {
  sizes = provinces(seed).map(part => part.total(everyone))
  expect sizes.all(a => sizes.all(b => 2 * a < 3 * b))
}

test "the lost household is in one of several leads, with its neighbors" (seed: Int) {
  leads = provinces(seed).filter(part => is_lead(part))
  expect 3 <= leads.size <= 4
  home =
    leads.first_where(part => part.total(usual_form.query()) == 1) else panic("it's in no lead")
  expect home.total(Query { ..usual_form.query(), children: none }) == 3
}

test "a wrong turn has one lead at most" (seed: Int) {
  var rng = random.new(seed)
  for wrong in provinces(seed).filter(part => part.total(usual_form.query()) == 0) {
    parts = wrong.share_out(part_count, weights(wrong, [usual_form], :free, edit rng), edit rng)
    expect parts.count(part => is_lead(part)) <= 1
  }
}

// A place of 10,000 households, with these percentages of beekeepers and houseboats.
fn place_with(bees: Size, boats: Size, lost: Size) -> Census {
  farmer = Household { trade: :farmer, children: :three, home: :cottage, animal: :cat }
  Census {
    groups: [
      Group { household: Household { ..farmer, trade: :beekeeper, home: :houseboat }, count: lost },
      Group { household: Household { ..farmer, trade: :beekeeper }, count: 100 * bees },
      Group { household: Household { ..farmer, home: :houseboat }, count: 100 * boats },
      Group { household: farmer, count: 100 * (100 - bees - boats) },
    ],
  }
}

test "however common bees and boats are, the parts are of a size, with the usual leads" {
  lost = each(0, 1)
  for bees in 1..100 by 2 {
    for boats in 1..=100 - bees by 2 {
      var rng = random.new(100 * bees + boats)
      whole = place_with(bees, boats, lost)
      parts = whole.share_out(part_count, weights(whole, [usual_form], :free, edit rng), edit rng)
      sizes = parts.map(part => part.total(everyone))
      expect sizes.all(a => sizes.all(b => a < 2 * b))

      leads = parts.count(part => is_lead(part))
      expect if lost == 1 { 3 <= leads <= 4 } else { leads <= 1 }
    }
  }
}
