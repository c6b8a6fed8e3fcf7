// The leads of a search, and the fewest days that they could take. No place is ever passed in here,
// so the answer can't give an address away.
import ./game { Address }
import ./place { Level }

// A place or a door that has been on the map with all of a form's facts, and hasn't been visited.
// A form goes by its position in the country's list.
pub data Lead { form: Size, address: Address }

// The fewest days for these forms, with one lead chosen for each. It's none if a form has no lead.
pub fn best_case(leads: [Lead], forms: [Size]) -> Size? {
  first = forms.first() else return 0

  // Any of the other forms may choose the same lead as the first.
  totals = splits(forms[1..]).filter_map(((sharing, others)) => {
    (try best_shared_case(leads, [first] + sharing)) + (try best_case(leads, others))
  })

  totals.min()
}

// Every way to divide the forms in two.
fn splits(forms: [Size]) -> List<(List<Size>, List<Size>)> {
  last = forms.last() else return [([], [])]
  splits(forms[..forms.size - 1]).flat_map(((a, b)) => [(a + [last], b), (a, b + [last])])
}

// The fewest days for these forms if they all choose one lead, or none if they have none in common.
fn best_shared_case(leads: [Lead], forms: [Size]) -> Size? {
  shared = leads.filter(lead => {
    lead.form == forms[0] and forms[1..].all(form => has_lead(leads, form, lead.address))
  })

  shared.map(lead => days_from(lead.address.size, forms.size)).min()
}

fn has_lead(leads: [Lead], form: Size, address: Address) -> Bool {
  leads.any(lead => lead.form == form and lead.address == address)
}

// Forms share the zooms from their lead down to a ward. Each then has its own street and door.
fn days_from(depth: Size, form_count: Size) -> Size {
  if depth == Level.door.depth { return form_count }
  max(Level.street.depth - depth, 0) + 2 * form_count
}
