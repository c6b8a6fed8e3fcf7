// Lemmas about addresses, which hold with or without a search. They only serve other proofs.
part of address

// Each zoom goes down one level, and every place has the country's forms.
pub proof fn level_at(country: Place, address: [Size]) {
  require country.forms.size > 0
  claim if place_at(country, address) is some(place) {
    place.level.depth == min(country.level.depth + address.size, door_depth)
      and place.forms == country.forms
  }

  if address.size > 0 { level_at(country, address[..address.size - 1]) }
}

// A winning route has each place above one that it has.
pub proof fn paid_above(
  country: Place,
  route: [Address],
  form: Form,
  address: Address,
  depth: Int,
) {
  require reaches_every_door(country, route), route.has(address)
  require lives_at(country, form, address), 0 < depth <= address.size
  claim route.has(address[..depth]) and lives_at(country, form, address[..depth])
  decreases address.size - depth

  if depth < address.size { paid_above(country, route, form, address, depth + 1) }
}

// At each depth, a form's household lives at just one address.
pub proof fn one_way_down(country: Place, form: Form, a: [Size], b: [Size]) {
  require matches_in(country, form) == 1, a.size == b.size
  require lives_at(country, form, a), lives_at(country, form, b)
  claim a == b and place_at(country, a) is some(place) and matches_in(place, form) == 1

  last = a.size - 1
  if last >= 0 and place_at(country, a[..last]) is some(above) {
    one_way_down(country, form, a[..last], b[..last])
    one_part_has_it(above.parts(), a[last], b[last], form)
  }
}

proof fn one_part_has_it(parts: [Place], i: Int, j: Int, form: Form) {
  require parts.sum(part => tally(part.census.groups, form.query())) == 1
  require 0 <= i < parts.size,
    0 <= j < parts.size,
    matches_in(parts[i], form) > 0,
    matches_in(parts[j], form) > 0
  claim i == j and matches_in(parts[i], form) == 1
}

pub proof fn no_street_is_shared(country: Place, form: Form, other: Form, street: [Size]) {
  require is_playable(country), are_distinct(country.forms)
  require country.forms.has(form), country.forms.has(other), other != form
  require street.size == street_depth, lives_at(country, form, street)
  claim not lives_at(country, other, street)

  level_at(country, street)
}
