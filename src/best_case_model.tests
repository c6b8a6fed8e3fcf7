// A slow model of the best case, for the tests. It calls nothing of the game's.
import ./address { Address }

// `choices` has each undelivered form's leads, and `chosen` one for each of the first few forms.
pub fn try_every_choice(choices: [List<Address>], chosen: List<Address> = []) -> Int? {
  leads = choices.get(chosen.size) else return days_for(chosen)
  leads.filter_map(lead => try_every_choice(choices, chosen + [lead])).min()
}

// Lists what would be paid for, so that what's shared is counted once.
fn days_for(chosen: [Address]) -> Int {
  var paid = Set<Text>()
  for form, lead in chosen {
    for level in ["province", "county", "district", "parish", "ward", "street", "door"][lead.size
        - 1..] {
      paid.add(
        if level is "street" | "door" { "form {form}'s {level}" } else { "a {level} in {lead}" }
      )
    }
  }

  paid.size
}
