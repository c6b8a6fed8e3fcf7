// The fewest days that a search's leads could take. No place is ever passed in here, so the answer
// can't give an address away.
import ./address { Address }
import ./leads { Lead }
import ./place { door_depth, street_depth }

type Split = (List<Size>, List<Size>)

// `choice` has one of each form's leads, at that form's position.
pub spec fn is_choice(leads: [Lead], forms: [Size], choice: [Address]) -> Bool {
  every form in forms {
    form < choice.size and any lead in leads { lead.form == form and lead.address == choice[form] }
  }
}

// The other forms that choose the same lead as the first, and those that don't.
pub spec fn with_first(choice: [Address], forms: [Size]) -> [Size] {
  first = forms.first() else return []
  forms[1..].filter(form => choice.get(form) == choice.get(first))
}

pub spec fn apart_from_first(choice: [Address], forms: [Size]) -> [Size] {
  first = forms.first() else return []
  forms[1..].filter(form => choice.get(form) != choice.get(first))
}

// The days that these forms would take by such a choice.
pub spec fn days_by(choice: [Address], forms: [Size]) -> Int {
  decreases forms.size

  first = forms.first() else return 0
  days_together(choice.get(first)?.size else 0, 1 + with_first(choice, forms).size)
    + days_by(choice, apart_from_first(choice, forms))
}

// The days that some forms take if they all choose a lead at this depth. It's the spec for
// `days_from`, and is kept apart from it so that one slip can't change both.
pub spec fn days_together(depth: Int, form_count: Int) -> Int {
  if depth == door_depth { form_count } else { max(street_depth - depth, 0) + 2 * form_count }
}

// The fewest days for these forms, with one lead chosen for each. It's none if a form has no lead.
pub fn best_case(leads: [Lead], forms: [Size]) -> Size? {
  // No choice of leads is quicker.
  claim every choice: List<Address> {
    if is_choice(leads, forms, choice) { result is some(days) and days <= days_by(choice, forms) }
  }

  first = forms.first() else return 0

  // Any of the other forms may choose the same lead as the first.
  ways = splits(forms[1..])
  var totals = List<Size>()
  for done, (sharing, others) in ways {
    invariant every choice: List<Address> {
      if is_choice(leads, forms, choice)
          and has_split(ways[..done], forms[1..], choice, choice.get(first)) {
        any total in totals { total <= days_by(choice, forms) }
      }
    }

    shared = best_shared_case(leads, [first] + sharing) else continue
    rest = best_case(leads, others) else continue
    totals.push(shared + rest)
  }

  prove every choice: List<Address> { has_split(ways, forms[1..], choice, choice.get(first)) }
  totals.min()
}

// One of the ways divides the forms into those that choose this lead, and the rest.
spec fn has_split(ways: [Split], forms: [Size], choice: [Address], lead: Address?) -> Bool {
  any way in ways {
    way.0 == forms.filter(form => choice.get(form) == lead)
      and way.1 == forms.filter(form => choice.get(form) != lead)
  }
}

// Every way to divide the forms in two.
fn splits(forms: [Size]) -> List<Split> {
  claim every choice: List<Address> {
    every lead: Address? { has_split(result, forms, choice, lead) }
  }

  last = forms.last() else return [([], [])]
  splits(forms[..forms.size - 1]).flat_map(((a, b)) => [(a + [last], b), (a, b + [last])])
}

// The fewest days for these forms if they all choose one lead, or none if they have none in common.
fn best_shared_case(leads: [Lead], forms: [Size]) -> Size? {
  require not forms.is_empty()
  claim every address: Address {
    if every form in forms {
      any lead in leads { lead.form == form and lead.address == address }
    } {
      result is some(days) and days <= days_together(address.size, forms.size)
    }
  }

  shared = leads.filter(lead => {
    lead.form == forms[0] and forms[1..].all(form => is_listed(leads, form, lead.address))
  })

  shared.map(lead => days_from(lead.address.size, forms.size)).min()
}

fn is_listed(leads: [Lead], form: Size, address: Address) -> Bool {
  leads.any(lead => lead.form == form and lead.address == address)
}

// Forms share the zooms from their lead down to a ward. Each then has its own street and door.
fn days_from(depth: Size, form_count: Size) -> Size {
  claim result == days_together(depth, form_count)

  if depth == door_depth { return form_count }
  max(street_depth - depth, 0) + 2 * form_count
}
