// Rules that compare two searches or two places, and the lemmas that the game's claims need.
part of game

// Two searches of one country see the same at the same address, however each of them got there.
pub proof fn order_makes_no_difference(a: Game, b: Game) {
  require a.trail[0] == b.trail[0], a.address == b.address
  claim a.trail == b.trail and a.parts == b.parts

  prove every depth in 0..=a.address.size { a.trail[depth] == b.trail[depth] }
}

// If two searches of one country each face a door that matches a form, it's the same door.
pub proof fn only_one_door_matches(a: Game, a_door: Size, b: Game, b_door: Size, form: Form) {
  require a.trail[0] == b.trail[0], is_playable(a.trail[0]), a.trail[0].forms.has(form)
  require a_door < a.parts.size,
    a.parts[a_door].level is :door,
    matches_in(a.parts[a_door], form) > 0
  require b_door < b.parts.size,
    b.parts[b_door].level is :door,
    matches_in(b.parts[b_door], form) > 0
  claim a.address == b.address and a_door == b_door

  right_part_is_on_the_way(a, form, a_door)
  right_part_is_on_the_way(b, form, b_door)
  one_way_down(a.trail[0], form, a.address + [a_door], b.address + [b_door])
}

// A lost household's street, like each place above it, has all of its kin in the country.
pub proof fn neighbors_are_together(game: Game, depth: Int, form: Form) {
  require are_distinct(game.trail[0].forms), game.trail[0].forms.has(form)
  require 0 <= depth <= game.address.size, matches_in(game.trail[game.address.size], form) > 0
  claim tally(game.trail[depth].census.groups, form.kin())
    == tally(game.trail[0].census.groups, form.kin())

  if depth > 0 {
    neighbors_are_together(game, depth - 1, form)
    trail_is_at_its_address(game, depth - 1)
    level_at(game.trail[0], game.address[..depth - 1])
    matches_above(game, depth, form)
  }
}

// The county of one lost household has all of the others, and its street has none of them.
pub proof fn one_county_and_different_streets(game: Game, form: Form, other: Form) {
  require is_playable(game.trail[0]), are_distinct(game.trail[0].forms)
  require game.trail[0].forms.has(form), game.trail[0].forms.has(other), other != form
  require game.address.size == street_depth, matches_in(game.trail[street_depth], form) > 0
  claim game.trail[county_depth].level is :county
    and matches_in(game.trail[county_depth], other) == 1
  claim game.trail[street_depth].level is :street
    and matches_in(game.trail[street_depth], other) == 0

  prove every depth in 0..=street_depth {
    game.trail[depth].level.depth == depth
      and game.trail[depth].forms == game.trail[0].forms
      and matches_in(game.trail[depth], form) > 0
  } by {
    trail_is_at_its_address(game, depth)
    level_at(game.trail[0], game.address[..depth])
    matches_above(game, depth, form)
  }
}

// Every place on the way to a match has a match.
proof fn matches_above(game: Game, depth: Int, form: Form) {
  require matches_in(game.trail[game.address.size], form) > 0, 0 <= depth <= game.address.size
  claim matches_in(game.trail[depth], form) > 0
  decreases game.address.size - depth

  if depth < game.address.size { matches_above(game, depth + 1, form) }
}

// On every map that's been opened, the part with an undelivered form's household is a lead, or else
// a place that's been paid for and opened in its turn.
spec fn keeps_leads(country: Place, visited: [Address], leads: [Lead], days: [Size?]) -> Bool {
  days.size == country.forms.size and every form, day in days {
    every address: Address {
      if day is none
          and address.size > 0
          and (address.size == 1 or visited.has(address[..address.size - 1]))
          and (address.size == 1 or place_at(country, address[..address.size - 1])?.level != :door)
          and place_at(country, address) is some(place)
          and matches_in(place, country.forms[form]) > 0 {
        if visited.has(address) {
          place.level is not :door and place.parts() returns _
        } else {
          has_lead(leads, form, address)
        }
      }
    }
  }
}

proof fn trail_is_at_its_address(game: Game, depth: Int) {
  require 0 <= depth <= game.address.size
  claim place_at(game.trail[0], game.address[..depth]) == game.trail[depth]

  if depth > 0 { trail_is_at_its_address(game, depth - 1) }
}

// So the part that has the household is a lead, or has one inside it.
proof fn has_lead_inside(game: Game, form: Size, address: Address, place: Place, part: Int) {
  require form < game.delivery_days.size, game.delivery_days[form] is none
  require place_at(game.trail[0], address) == place
  require address.is_empty() or (game.visited.has(address) and place.level is not :door)
  require 0 <= part < place.parts().size,
    matches_in(place.parts()[part], game.trail[0].forms[form]) > 0
  claim any lead in game.leads {
    lead.form == form
      and lead.address.size > address.size
      and lead.address[..address.size + 1] == address + [part]
  }

  decreases door_depth - place.level.depth

  inner = place.parts()[part]
  prove (address + [part])[..address.size] == address
  prove place_at(game.trail[0], address + [part]) == inner
  if game.visited.has(address + [part]) {
    next = part_with(inner.parts(), game.trail[0].forms[form])
    has_lead_inside(game, form, address + [part], inner, next)
  } else {
    prove has_lead(game.leads, form, address + [part])
  }
}

spec fn part_with(parts: [Place], form: Form) -> Int {
  claim if parts.sum(part => tally(part.census.groups, form.query())) > 0 {
    0 <= result < parts.size and matches_in(parts[result], form) > 0
  }

  parts.find_where(part => matches_in(part, form) > 0) else 0
}

pub proof fn right_part_is_on_the_way(game: Game, form: Form, part: Size) {
  require game.trail[0].forms.has(form),
    part < game.parts.size,
    matches_in(game.parts[part], form) > 0
  claim lives_at(game.trail[0], form, game.address + [part])
  claim if is_playable(game.trail[0]) { game.parts[part].level.depth == game.address.size + 1 }

  trail_is_at_its_address(game, game.address.size)
  level_at(game.trail[0], game.address)
}
