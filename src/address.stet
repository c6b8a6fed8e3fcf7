// Where a place is in its country, and the words that claims use for what's found there.
import ./census { tally }
import ./household { Form, are_distinct }
import ./place { Place, door_depth, is_playable, matches_in, street_depth }

part address_lemmas

// The position of a place in its parent, for each zoom from the whole country.
pub type Address = List<Size>

// The place that a search would find at an address.
pub spec fn place_at(country: Place, address: [Size]) -> Place? {
  last = address.last() else return country
  above = try place_at(country, address[..address.size - 1])
  above.parts().get(last)
}

pub spec fn lives_at(country: Place, form: Form, address: [Size]) -> Bool {
  place_at(country, address) is some(place) and matches_in(place, form) > 0
}

pub spec fn is_door_for(country: Place, form: Form, address: [Size]) -> Bool {
  place_at(country, address) is some(place) and place.level is :door and matches_in(place, form) > 0
}

// What a winner has paid for: each form's door, and nothing without the place that it's in.
pub spec fn reaches_every_door(country: Place, route: [Address]) -> Bool {
  has_no_gap = every paid in route {
    paid.size == 1 or (paid.size > 1 and route.has(paid[..paid.size - 1]))
  }

  has_no_gap and every form in country.forms {
    any paid in route { is_door_for(country, form, paid) }
  }
}
