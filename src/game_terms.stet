// The words that Game's claims are written in, besides those of address.stet. A change here changes
// what's proved.
part of game

// On every map that's been opened, the part with an undelivered form's household is a lead, or else
// a place that's been paid for and opened in its turn.
spec fn keeps_leads(country: Place, visited: [Address], leads: [Lead], days: [Size?]) -> Bool {
  days.size == country.forms.size and every form, day in days {
    every address: Address {
      if day is none
          and address.size > 0
          and (address.size == 1 or visited.has(address[..address.size - 1]))
          and (address.size == 1 or place_at(country, address[..address.size - 1])?.level != :door)
          and place_at(country, address) is some(place)
          and matches_in(place, country.forms[form]) > 0 {
        if visited.has(address) {
          place.level is not :door and place.parts() returns _
        } else {
          has_lead(leads, form, address)
        }
      }
    }
  }
}

// A form that was delivered stays so, on the same day.
pub spec fn keeps_deliveries(before: Game, after: Game) -> Bool {
  before.delivery_days.size == after.delivery_days.size
    and every form, day in before.delivery_days { day is none or after.delivery_days[form] == day }
}

// Each of these forms is still to be delivered, and is listed once.
spec fn are_undelivered(game: Game, forms: [Size]) -> Bool {
  forms.all_distinct(form => form) and every form in forms {
    form < game.delivery_days.size and game.delivery_days[form] is none
  }
}
