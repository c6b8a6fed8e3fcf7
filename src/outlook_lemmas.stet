// The lemmas for `no_warning_is_a_false_alarm`. Each form has a true lead, so the best case
// is no more than those leads would take, and every win has to pay for all of that.
part of game

spec fn is_winning(game: Game, route: [Address]) -> Bool {
  is_playable(game.trail[0])
    and are_distinct(game.trail[0].forms)
    and reaches_every_door(game.trail[0], route)
}

// Whether a step is on the way to a form's door.
spec fn is_on_way(game: Game, form: Int, step: [Size]) -> Bool {
  0 < step.size <= door_depth
    and 0 <= form < game.trail[0].forms.size
    and lives_at(game.trail[0], game.trail[0].forms[form], step)
}

// A form's true lead is the first step on that way that hasn't been paid for.
spec fn is_true_lead(game: Game, form: Int, step: [Size]) -> Bool {
  is_on_way(game, form, step)
    and not game.visited.has(step)
    and (step.size == 1 or game.visited.has(step[..step.size - 1]))
}

spec fn true_lead(game: Game, route: [Address], form: Int) -> Address {
  route.first_where(step => is_true_lead(game, form, step)) else []
}

spec fn step_at(game: Game, route: [Address], form: Int, depth: Int) -> Address {
  route.first_where(step => step.size == depth and is_on_way(game, form, step)) else []
}

spec fn is_needed(game: Game, forms: [Size], step: [Size]) -> Bool {
  not game.visited.has(step) and any form in forms { is_on_way(game, form, step) }
}

// The days that a route has yet to spend on the way to these forms' doors.
spec fn days_needed(game: Game, route: [Address], forms: [Size]) -> Int {
  route.count(step => is_needed(game, forms, step))
}

spec fn steps_from(game: Game, route: [Address], form: Int, depth: Int) -> Int {
  route.count(step => step.size >= depth and is_on_way(game, form, step))
}

proof fn has_step_at(game: Game, route: [Address], form: Size, depth: Int) {
  require is_winning(game, route), form < game.trail[0].forms.size, 0 < depth <= door_depth

  spec step = step_at(game, route, form, depth)
  claim route.has(step) and step.size == depth and is_on_way(game, form, step)

  (country, lost) = (game.trail[0], game.trail[0].forms[form])
  if route.first_where(paid => is_door_for(country, lost, paid)) is some(door) {
    level_at(country, door)
    paid_above(country, route, lost, door, depth)
  }
}

proof fn has_true_lead(game: Game, route: [Address], form: Size) {
  require is_winning(game, route), form < game.delivery_days.size, game.delivery_days[form] is none

  spec lead = true_lead(game, route, form)
  claim route.has(lead) and is_true_lead(game, form, lead) and has_lead(game.leads, form, lead)

  has_step_at(game, route, form, door_depth)
  door = step_at(game, route, form, door_depth)
  level_at(game.trail[0], door)
  has_true_lead_above(game, route, form, door)
}

proof fn has_true_lead_above(game: Game, route: [Address], form: Size, step: Address) {
  require is_winning(game, route), route.has(step)
  require is_on_way(game, form, step), not game.visited.has(step)
  claim any lead in route { is_true_lead(game, form, lead) }
  decreases step.size

  if not is_true_lead(game, form, step) {
    paid_above(game.trail[0], route, game.trail[0].forms[form], step, step.size - 1)
    has_true_lead_above(game, route, form, step[..step.size - 1])
  }
}

proof fn visited_above(game: Game, step: Address, depth: Int) {
  require game.visited.has(step), 0 < depth <= step.size
  claim game.visited.has(step[..depth])
  decreases step.size - depth

  if depth < step.size { visited_above(game, step, depth + 1) }
}

// A form's way is paid for above its true lead, and goes through that lead.
proof fn way_is_paid_to_lead(
  game: Game,
  route: [Address],
  form: Size,
  lead: Address,
  step: Address,
) {
  require is_winning(game, route), route.has(lead), route.has(step)
  require is_true_lead(game, form, lead), is_on_way(game, form, step)
  claim game.visited.has(step) == (step.size < lead.size)
  claim if step.size >= lead.size { step[..lead.size] == lead and is_on_way(game, form, lead) }

  (country, lost) = (game.trail[0], game.trail[0].forms[form])
  if step.size < lead.size {
    paid_above(country, route, lost, lead, step.size)
    one_way_down(country, lost, step, lead[..step.size])
    visited_above(game, lead[..lead.size - 1], step.size)
  } else {
    one_way_down(country, lost, lead, step[..lead.size])
  }
}

// Two forms only share an unpaid step if they have one true lead, and never from a street down.
proof fn shared_step(game: Game, route: [Address], a: Size, b: Size, step: Address) {
  require is_winning(game, route), route.has(step), not game.visited.has(step)
  require is_on_way(game, a, step), is_on_way(game, b, step), a != b
  require game.delivery_days[a] is none, game.delivery_days[b] is none

  spec lead = true_lead(game, route, a)
  spec other = true_lead(game, route, b)
  claim lead == other and step.size < street_depth

  (country, forms) = (game.trail[0], game.trail[0].forms)
  has_true_lead(game, route, a)
  has_true_lead(game, route, b)  // Both leads are on the way to this step.
  way_is_paid_to_lead(game, route, a, lead, step)
  way_is_paid_to_lead(game, route, b, other, step)
  if lead.size < other.size { visited_above(game, other[..other.size - 1], lead.size) }
  if other.size < lead.size { visited_above(game, lead[..lead.size - 1], other.size) }
  if step.size >= street_depth {
    paid_above(country, route, forms[a], step, street_depth)
    paid_above(country, route, forms[b], step, street_depth)  // So both would live on its street.
    no_street_is_shared(country, forms[a], forms[b], step[..street_depth])
  }
}

proof fn counts_add<T: Exact>(xs: [T], f: fn(T) -> Bool, g: fn(T) -> Bool, both: fn(T) -> Bool) {
  require every x in xs { Int(f(x)) + Int(g(x)) <= Int(both(x)) }
  claim xs.count(f) + xs.count(g) <= xs.count(both)
}

proof fn each_level_takes_a_day(game: Game, route: [Address], form: Size, depth: Int) {
  require is_winning(game, route), form < game.trail[0].forms.size, 0 < depth <= door_depth + 1
  claim steps_from(game, route, form, depth) >= door_depth + 1 - depth
  decreases door_depth + 1 - depth

  if depth <= door_depth {
    each_level_takes_a_day(game, route, form, depth + 1)
    has_step_at(game, route, form, depth)
  }
}

// One of the forms pays for the whole way from their lead, and each other for its street and door.
proof fn one_lead_takes_its_days(game: Game, route: [Address], forms: [Size], lead: Address) {
  require is_winning(game, route), are_undelivered(game, forms), forms.size > 0
  require every form in forms { true_lead(game, route, form) == lead }
  claim days_needed(game, route, forms) >= days_together(lead.size, forms.size)
  decreases forms.size

  (form, rest) = (forms[0], forms[1..])
  has_true_lead(game, route, form)
  depth = if rest.is_empty() { lead.size } else { max(lead.size, street_depth) }
  each_level_takes_a_day(game, route, form, depth)
  prove every step in route {
    if step.size >= depth and is_on_way(game, form, step) { not game.visited.has(step) }
  } by {
    if is_on_way(game, form, step) { way_is_paid_to_lead(game, route, form, lead, step) }
  }

  prove every step in route {
    every other in rest {
      if step.size >= depth and is_on_way(game, form, step) { not is_on_way(game, other, step) }
    }
  } by {
    if step.size >= depth and is_on_way(game, form, step) and is_on_way(game, other, step) {
      shared_step(game, route, form, other, step)
    }
  }

  counts_add(
    route,
    step => step.size >= depth and is_on_way(game, form, step),
    step => is_needed(game, rest, step),
    step => is_needed(game, forms, step),
  )
  if not rest.is_empty() { one_lead_takes_its_days(game, route, rest, lead) }
}

proof fn true_leads_take_their_days(
  game: Game,
  route: [Address],
  forms: [Size],
  choice: [Address],
) {
  require is_winning(game, route), are_undelivered(game, forms)
  require every form in forms { choice.get(form) == true_lead(game, route, form) }
  claim days_needed(game, route, forms) >= days_by(choice, forms)
  decreases forms.size

  if forms.first() is some(first) {
    (sharing, others) = ([first] + with_first(choice, forms), apart_from_first(choice, forms))
    one_lead_takes_its_days(game, route, sharing, true_lead(game, route, first))
    true_leads_take_their_days(game, route, others, choice)
    leads_share_nothing(game, route, sharing, others, forms)
  }
}

proof fn leads_share_nothing(
  game: Game,
  route: [Address],
  these: [Size],
  those: [Size],
  all: [Size],
) {
  require is_winning(game, route), are_undelivered(game, all)
  require every form in these { all.has(form) }, every form in those { all.has(form) }
  require every a in these {
    every b in those { true_lead(game, route, a) != true_lead(game, route, b) }
  }

  claim days_needed(game, route, these) + days_needed(game, route, those)
    <= days_needed(game, route, all)

  prove every step in route {
    every a in these {
      every b in those {
        game.visited.has(step) or not is_on_way(game, a, step) or not is_on_way(game, b, step)
      }
    }
  } by {
    if not game.visited.has(step) and is_on_way(game, a, step) and is_on_way(game, b, step) {
      shared_step(game, route, a, b, step)
    }
  }

  counts_add(
    route,
    step => is_needed(game, these, step),
    step => is_needed(game, those, step),
    step => is_needed(game, all, step),
  )
}

proof fn needed_days_are_new(game: Game, route: [Address], forms: [Size]) {
  require every paid in game.visited { route.has(paid) }
  claim game.visited.size + days_needed(game, route, forms) <= route.size

  pigeonhole(game.visited, paid => paid, route.filter(step => game.visited.has(step)))
}
