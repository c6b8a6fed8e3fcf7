// Going straight to the doors, as only someone who knows the addresses can. It finds them for the
// report, and shows that a game's days are enough.
import ./address {
  Address, is_door_for, level_at, lives_at, one_way_down, paid_above, reaches_every_door,
}
import ./game { Game, keeps_deliveries, right_part_is_on_the_way }
import ./household { Form }
import ./place { Place, door_depth, is_playable, matches_in }

part straight_lemmas

// These days are enough to pay for a route to every form's door.
pub spec fn can_be_won(country: Place, days: Int) -> Bool {
  any route: List<Address> { reaches_every_door(country, route) and route.size <= days }
}

// Every day so far was spent on the way to a lost household.
spec fn has_no_wrong_turn(game: Game) -> Bool {
  every paid in game.visited {
    paid.size <= door_depth
      and any form in game.trail[0].forms { lives_at(game.trail[0], form, paid) }
  }
}

// Delivers these forms in this order without a wrong turn, which is how an address is found after a
// search.
pub fn go_straight(country: Place, days_allowed: Size, order: [Size]) -> Game {
  require every form in order { form < country.forms.size }

  // Any game that allows six zooms and a knock for each form can be won.
  claim result.trail[0] == country and result.days_allowed == days_allowed
  claim if is_playable(country) and days_allowed >= door_depth * order.size {
    every form in order { result.is_delivered(form) }
  }

  // So can one with fewer, if any search at all could win it.
  claim if is_playable(country) and can_be_won(country, days_allowed) {
    every form in order { result.is_delivered(form) }
  }

  var search = Game(country, days_allowed)
  for done, form in order {
    invariant search.visited.size <= door_depth * done

    // So it never pays for anything that another winning route could do without.
    invariant if is_playable(country) { has_no_wrong_turn(search) }

    go_to_door(edit search, form)
  }

  search
}

fn go_to_door(edit search: Game, form: Size) {
  require form < search.forms().size
  spec before = old search
  spec is_straight = is_playable(before.trail[0]) and has_no_wrong_turn(before)
  spec is_fair = (is_playable(before.trail[0]) and before.days_left() >= door_depth)
    or (is_straight and can_be_won(before.trail[0], before.days_allowed))
  claim search.trail[0] == before.trail[0] and search.days_allowed == before.days_allowed
  claim search.visited.size <= before.visited.size + door_depth and keeps_deliveries(before, search)
  claim if is_straight { has_no_wrong_turn(search) }
  claim if is_fair { search.is_delivered(form) }

  proof count_stays_open(search)
  for steps in 0..search.address.size {
    invariant if search.outcome() is :searching {
      search.address.size == before.address.size - steps
    }

    search.zoom_out()
  }

  for day in 0..door_depth {
    invariant search.visited.size <= before.visited.size + day and keeps_deliveries(before, search)
    invariant if is_straight { has_no_wrong_turn(search) }
    invariant if is_fair and not search.is_delivered(form) {
      day < door_depth
        and search.trail[search.address.size].level.depth == day
        and matches_in(search.trail[search.address.size], before.trail[0].forms[form]) > 0
    }

    // There's a day left for the next step.
    prove if is_fair and not search.is_delivered(form) { search.outcome() is :searching } by {
      count_stays_open(search)
    }

    if search.right_part(form) is some(part) {
      proof right_part_is_on_the_way(search, search.trail[0].forms[form], part)
      spec next = search.parts[part]
      spec was_open = is_fair and not search.is_delivered(form)
      prove if was_open { next.level.depth == day + 1 }
      search.visit(part)

      // A knock delivers the form, and a zoom goes one level down. The prover is slow to find that.
      prove if was_open and next.level is :door { search.is_delivered(form) }
      prove if was_open and next.level is not :door { search.trail[search.address.size] == next }
    }
  }
}
