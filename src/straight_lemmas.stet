// Why going straight never runs out of days that any search could win in.
part of straight

// The count can't close on a search with no wrong turn, if any search could win in its days.
proof fn count_stays_open(search: Game) {
  spec country = search.trail[0]
  claim if is_playable(country)
      and has_no_wrong_turn(search)
      and can_be_won(country, search.days_allowed) {
    search.is_won() or search.visited.size < search.days_allowed
  }

  if is_playable(country)
      and has_no_wrong_turn(search)
      and search.delivery_days.find_where(day => day is none) is some(form) {
    prove every route: List<Address> {
      if reaches_every_door(country, route) { search.visited.size < route.size }
    } by {
      if reaches_every_door(country, route) { a_win_takes_longer(search, route, form) }
    }
  }
}

// A winning route has all that this search has paid for, and this form's door besides.
proof fn a_win_takes_longer(search: Game, route: [Address], form: Size) {
  require is_playable(search.trail[0]), has_no_wrong_turn(search)
  require form < search.delivery_days.size, search.delivery_days[form] is none
  require reaches_every_door(search.trail[0], route)
  claim search.visited.size < route.size

  country = search.trail[0]
  prove every paid in search.visited {
    every lost in country.forms {
      if lives_at(country, lost, paid) { route.has(paid) }
    }
  } by {
    if lives_at(country, lost, paid) { is_on_every_route(country, route, lost, paid) }
  }

  pigeonhole(search.visited, paid => paid, route)
}

// There's only one way to a form's door, so a winning route has each place on it.
proof fn is_on_every_route(country: Place, route: [Address], form: Form, address: Address) {
  require is_playable(country), reaches_every_door(country, route), country.forms.has(form)
  require 0 < address.size <= door_depth, lives_at(country, form, address)
  claim route.has(address)

  if route.first_where(paid => is_door_for(country, form, paid)) is some(door) {
    level_at(country, door)
    paid_above(country, route, form, door, address.size)
    one_way_down(country, form, address, door[..address.size])
  }
}
