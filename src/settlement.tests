import random

fn provinces(seed: Int) -> List<Census> {
  var rng = random.new(seed)
  whole = nation.invent(edit rng)
  whole.share_out(part_count, weights(whole, edit rng), edit rng)
}

fn is_lead(part: Census) -> Bool {
  part.total(Query { trade: :beekeeper }) > 0 and part.total(Query { home: :houseboat }) > 0
}

test "the parts are of about the same size" (seed: Int) {
  sizes = provinces(seed).map(part => part.total(everyone))
  expect sizes.all(a => sizes.all(b => 2 * a < 3 * b))
}

test "the lost household is in one of several leads, with its neighbors" (seed: Int) {
  leads = provinces(seed).filter(part => is_lead(part))
  expect 3 <= leads.size <= 4
  home = leads.first_where(part => part.total(lost_form) == 1) else panic("it's in no lead")
  expect home.total(Query { ..lost_form, children: none }) == 3
}

test "a wrong turn has one lead at most" (seed: Int) {
  var rng = random.new(seed)
  for wrong in provinces(seed).filter(part => part.total(lost_form) == 0) {
    parts = wrong.share_out(part_count, weights(wrong, edit rng), edit rng)
    expect parts.count(part => is_lead(part)) <= 1
  }
}
