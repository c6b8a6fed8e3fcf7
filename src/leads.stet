// The leads of a search, and how they're found on a map.
import ./address { Address }
import ./household { Form }
import ./place { Place, matches_in }

// A place or a door that has been on the map with all of a form's facts, and hasn't been visited.
// A form goes by its position in the country's list.
pub data Lead { form: Size, address: Address }

pub spec fn has_lead(leads: [Lead], form: Int, address: [Size]) -> Bool {
  any lead in leads { lead.form == form and lead.address == address }
}

// The leads for all of the forms among the parts of the place at `address`.
pub fn leads_among(parts: [Place], address: Address, forms: [Form]) -> List<Lead> {
  // The part where a form's household lives is always one of its leads.
  claim every at, part in parts {
    every form, lost in forms {
      if matches_in(part, lost) > 0 { has_lead(result, form, address + [at]) }
    }
  }

  var leads = List<Lead>()
  for at, part in parts {
    for form in 0..forms.size {
      invariant every done in 0..=at {
        every earlier, lost in forms {
          if (done < at or earlier < form) and matches_in(parts[done], lost) > 0 {
            has_lead(leads, earlier, address + [done])
          }
        }
      }

      if forms[form].facts().all(fact => part.total(fact.query()) > 0) {
        leads.push(Lead { form, address: address + [at] })
      }
    }
  }

  leads
}
