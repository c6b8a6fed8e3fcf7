// Lemmas about a search. They only serve other proofs, and may change whenever those need it.
part of game

proof fn trail_is_at_its_address(game: Game, depth: Int) {
  require 0 <= depth <= game.address.size
  claim place_at(game.trail[0], game.address[..depth]) == game.trail[depth]

  if depth > 0 { trail_is_at_its_address(game, depth - 1) }
}

// Every place on the way to a match has a match.
proof fn matches_above(game: Game, depth: Int, form: Form) {
  require matches_in(game.trail[game.address.size], form) > 0, 0 <= depth <= game.address.size
  claim matches_in(game.trail[depth], form) > 0
  decreases game.address.size - depth

  if depth < game.address.size { matches_above(game, depth + 1, form) }
}

// A part on the map that has a form's household is on the way to its door.
pub proof fn right_part_is_on_the_way(game: Game, form: Form, part: Size) {
  require game.trail[0].forms.has(form),
    part < game.parts.size,
    matches_in(game.parts[part], form) > 0
  claim lives_at(game.trail[0], form, game.address + [part])
  claim if is_playable(game.trail[0]) { game.parts[part].level.depth == game.address.size + 1 }

  trail_is_at_its_address(game, game.address.size)
  level_at(game.trail[0], game.address)
}

// By `keeps_leads`, the part with an undelivered form's household is a lead, or has one inside it.
proof fn has_lead_inside(game: Game, form: Size, address: Address, place: Place, part: Int) {
  require form < game.delivery_days.size, game.delivery_days[form] is none
  require place_at(game.trail[0], address) == place
  require address.is_empty() or (game.visited.has(address) and place.level is not :door)
  require 0 <= part < place.parts().size,
    matches_in(place.parts()[part], game.trail[0].forms[form]) > 0
  claim any lead in game.leads {
    lead.form == form
      and lead.address.size > address.size
      and lead.address[..address.size + 1] == address + [part]
  }

  decreases door_depth - place.level.depth

  inner = place.parts()[part]
  prove (address + [part])[..address.size] == address
  prove place_at(game.trail[0], address + [part]) == inner
  if game.visited.has(address + [part]) {
    next = part_with(inner.parts(), game.trail[0].forms[form])
    has_lead_inside(game, form, address + [part], inner, next)
  } else {
    prove has_lead(game.leads, form, address + [part])
  }
}

spec fn part_with(parts: [Place], form: Form) -> Int {
  claim if parts.sum(part => tally(part.census.groups, form.query())) > 0 {
    0 <= result < parts.size and matches_in(parts[result], form) > 0
  }

  parts.find_where(part => matches_in(part, form) > 0) else 0
}
