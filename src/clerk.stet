// The census office's clerk, who searches by the totals and the almanac, as a player does. All that
// the clerk knows of a country comes from the desk.
import ./almanac
import ./desk { Desk, game_at }
import ./game { keeps_deliveries }
import ./household { Fact }
import ./place { door_depth, is_playable, matches_in }

pub fn search(edit desk: Desk) {
  claim game_at(desk).trail[0] == old game_at(desk).trail[0]
  claim game_at(desk).days_allowed == old game_at(desk).days_allowed

  // The clerk never gives up while there are days left.
  claim if is_playable(game_at(desk).trail[0]) { game_at(desk).outcome() is not :searching }

  clues = desk.forms().map(form => {
    animals = almanac.likely_animals(desk.almanac(form)).map(animal => Fact.animal(animal))
    form.facts()[..] + animals
  })

  search_by(edit desk, clues)
}

// Takes the forms in order, each from where the last was delivered. `clues` has the facts to weigh
// for each.
fn search_by(edit desk: Desk, clues: [List<Fact>]) {
  claim game_at(desk).trail[0] == old game_at(desk).trail[0]
  claim game_at(desk).days_allowed == old game_at(desk).days_allowed
  claim if is_playable(game_at(desk).trail[0]) { game_at(desk).outcome() is not :searching }

  for form in 0..desk.forms().size {
    invariant if is_playable(game_at(desk).trail[0]) and desk.is_searching() {
      every earlier in 0..form { desk.is_delivered(earlier) }
    }

    while is_looking_for(desk, form) {
      invariant if is_playable(game_at(desk).trail[0]) and desk.is_searching() {
        every earlier in 0..form { desk.is_delivered(earlier) }
      }

      decreases game_at(desk).address.size

      search_here(edit desk, form, clues)

      // In a whole country, the form is delivered before there's nowhere to go back to.
      if not is_looking_for(desk, form) or not desk.can_zoom_out() { break }
      desk.zoom_out()
    }
  }
}

fn is_looking_for(desk: Desk, form: Size) -> Bool {
  desk.is_searching() and not desk.is_delivered(form)
}

// Tries each lead on the map, and all that's inside it, which is free where it's been paid for. It
// ends where it began, unless it delivers the form or the count closes.
fn search_here(edit desk: Desk, form: Size, clues: [List<Fact>]) {
  require form < desk.forms().size
  proved require is_looking_for(desk, form)
  spec before = old game_at(desk)
  spec lost = before.trail[0].forms[form]
  claim game_at(desk).trail[0] == before.trail[0]
    and game_at(desk).days_allowed == before.days_allowed
  claim keeps_deliveries(before, game_at(desk))
  claim if is_looking_for(desk, form) {
    game_at(desk).trail == before.trail and matches_in(before.trail[before.address.size], lost) == 0
  }

  decreases door_depth - game_at(desk).trail[game_at(desk).address.size].level.depth

  is_street = desk.part_level() is :door
  leads = leads_in_order(desk, form, clues)
  for tried, part in leads {
    invariant is_looking_for(desk, form) and keeps_deliveries(before, game_at(desk))
    invariant game_at(desk).trail == before.trail and game_at(desk).parts == before.parts
    invariant every lead in leads[..tried] { matches_in(before.parts[lead], lost) == 0 }

    desk.visit(part)
    if is_looking_for(desk, form) and not is_street { search_here(edit desk, form, clues) }
    if not is_looking_for(desk, form) { return }
    if not is_street { desk.zoom_out() }
  }

  // No lead has the household, and a part that isn't a lead can't have it.
  prove every part in before.parts { matches_in(part, lost) == 0 }
}

// The parts that have all of a form's facts, the likeliest first.
fn leads_in_order(desk: Desk, form: Size, clues: [List<Fact>]) -> List<Size> {
  require form < desk.forms().size
  spec game = game_at(desk)
  claim every part in result { part < game.parts.size }

  // The lost household's part is never passed over.
  claim every at, part in game.parts {
    if matches_in(part, game.trail[0].forms[form]) > 0 { result.has(at) }
  }

  var leads = List<Size>()
  for part in 0..desk.part_count() {
    if desk.forms()[form].facts().all(fact => desk.total(part, fact) > 0) { leads.push(part) }
  }

  // The briefing says that the households share a county, so every form helps to find it.
  weighed = if desk.part_level() is :province | :county { clues } else { clues[form..form + 1] }
  leads.sorted_by(part => {
    var chance = 1.0
    for facts in weighed { chance *= expected_matches(desk, part, facts) }
    -chance
  })
}

// How many households would have all of these facts, if they were mixed at random in this part.
fn expected_matches(desk: Desk, part: Size, facts: [Fact]) -> F64 {
  households = F64(desk.total(part, :household))
  var expected = households
  for fact in facts { expected *= F64(desk.total(part, fact)) / households }
  expected
}
