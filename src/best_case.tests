import random
import ./best_case_model { try_every_choice }

// `choices` has each form's leads.
fn best_of(choices: [List<Address>]) -> Size? {
  var leads = List<Lead>()
  for form, addresses in choices {
    leads.append(addresses.map(address => Lead { form, address }))
  }

  best_case(leads, List.filled_by(choices.size, form => Size(form)))
}

const county: Address = [0, 0]
const far_county: Address = [1, 0]
const parish: Address = [0, 1, 0, 0]
const far_parish: Address = [1, 1, 0, 0]
const street: Address = [0, 1, 1, 0, 0, 0]
const door: Address = [0, 1, 1, 0, 0, 1, 0]

test "forms that choose one lead share its zooms down to a ward, but never a street" {
  expect best_of([[county]]) == 6 and best_of([[county], [county], [county]]) == 10
  expect best_of([[street]]) == 2 and best_of([[street], [street]]) == 4
}

test "leads in different counties can be chosen together, and share nothing" {
  expect best_of([[county], [far_county]]) == 12
}

test "a form passes over its nearest lead if sharing another saves days" {
  expect best_of([[county], [county, parish]]) == 8
  expect best_of([[county, parish], [county, far_parish], [county]]) == 10
}

test "a form doesn't share a lead if its own door is quicker" {
  expect best_of([[county], [county, door]]) == 7
}

test "a form that could share with either of two others shares with one" {
  expect best_of([[county, far_county], [county], [far_county]]) == 14
}

test "a delivered form's leads don't count, and a form with no lead has no best case" {
  leads = [Lead { form: 0, address: county }, Lead { form: 1, address: door }]
  expect best_case(leads, [1]) == 1 and best_case(leads, []) == 0
  expect best_case(leads, [1, 2]) is none
}

test "the best case is the least of all the choices of leads" (seed: Int) {
  var rng = random.new(seed)
  places = List.filled_by(6, at => List.filled(1 + rng.below(7), Size(at)))
  choices = List.filled_by(each(1..=3), _ => places.filter(_ => rng.chance(0.5)))
  expect best_of(choices) == try_every_choice(choices)
}
