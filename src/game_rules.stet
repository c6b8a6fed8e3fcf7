// The rules that README.md relies on, and that no one function can claim, since they compare two
// searches or two places. The others are claims beside the code that keeps them.
part of game

// Two searches of one country see the same at the same address, however each of them got there.
pub proof fn order_makes_no_difference(a: Game, b: Game) {
  require a.trail[0] == b.trail[0], a.address == b.address
  claim a.trail == b.trail and a.parts == b.parts

  prove every depth in 0..=a.address.size { a.trail[depth] == b.trail[depth] }
}

// If two searches of one country each face a door that matches a form, it's the same door.
pub proof fn only_one_door_matches(a: Game, a_door: Size, b: Game, b_door: Size, form: Form) {
  require a.trail[0] == b.trail[0], is_playable(a.trail[0]), a.trail[0].forms.has(form)
  require a_door < a.parts.size,
    a.parts[a_door].level is :door,
    matches_in(a.parts[a_door], form) > 0
  require b_door < b.parts.size,
    b.parts[b_door].level is :door,
    matches_in(b.parts[b_door], form) > 0
  claim a.address == b.address and a_door == b_door

  right_part_is_on_the_way(a, form, a_door)
  right_part_is_on_the_way(b, form, b_door)
  one_way_down(a.trail[0], form, a.address + [a_door], b.address + [b_door])
}

// A lost household's street, like each place above it, has all of its kin in the country.
pub proof fn neighbors_are_together(game: Game, depth: Int, form: Form) {
  require are_distinct(game.trail[0].forms), game.trail[0].forms.has(form)
  require 0 <= depth <= game.address.size, matches_in(game.trail[game.address.size], form) > 0
  claim tally(game.trail[depth].census.groups, form.kin())
    == tally(game.trail[0].census.groups, form.kin())

  if depth > 0 {
    neighbors_are_together(game, depth - 1, form)
    trail_is_at_its_address(game, depth - 1)
    level_at(game.trail[0], game.address[..depth - 1])
    matches_above(game, depth, form)
  }
}

// The county of one lost household has all of the others, and its street has none of them.
pub proof fn one_county_and_different_streets(game: Game, form: Form, other: Form) {
  require is_playable(game.trail[0]), are_distinct(game.trail[0].forms)
  require game.trail[0].forms.has(form), game.trail[0].forms.has(other), other != form
  require game.address.size == street_depth, matches_in(game.trail[street_depth], form) > 0
  claim game.trail[county_depth].level is :county
    and matches_in(game.trail[county_depth], other) == 1
  claim game.trail[street_depth].level is :street
    and matches_in(game.trail[street_depth], other) == 0

  prove every depth in 0..=street_depth {
    game.trail[depth].level.depth == depth
      and game.trail[depth].forms == game.trail[0].forms
      and matches_in(game.trail[depth], form) > 0
  } by {
    matches_above(game, depth, form)
  }
}

// The days aren't too few while a win is possible, or red while one with a day to spare is.
pub proof fn no_warning_is_a_false_alarm(now: Game, won: Game) {
  require is_playable(now.trail[0]), are_distinct(now.trail[0].forms)

  // `won` is any way that the search could go on from here, and deliver every form.
  require won.trail[0] == now.trail[0], won.is_won()
  require every paid in now.visited { won.visited.has(paid) }
  claim if won.visited.size <= now.days_allowed { now.outlook() is not :too_few }
  claim if won.visited.size < now.days_allowed { now.outlook() is :days_to_spare }

  (route, forms) = (won.visited, now.undelivered())
  choice = range_list(0, now.delivery_days.size).map(form => true_lead(now, route, form))
  prove every form in forms {
    choice[form] == true_lead(now, route, form) and has_lead(now.leads, form, choice[form])
  } by {
    has_true_lead(now, route, form)
  }

  prove is_choice(now.leads, forms, choice)
  true_leads_take_their_days(now, route, forms, choice)
  needed_days_are_new(now, route, forms)
}
