// The census office's clerk, who searches by the totals and the almanac, as a player does. All that
// the clerk knows of a country comes from the desk.
import ./almanac
import ./desk { Desk, game_at }
import ./game { Game, is_playable, matches_in }
import ./household { Fact, usual_form }

// A game that hasn't begun, in a whole country.
pub spec fn is_fresh(game: Game) -> Bool { is_playable(game.trail[0]) and game.visited.is_empty() }

pub fn search(edit desk: Desk) {
  claim game_at(desk).trail[0] == old game_at(desk).trail[0]
  claim game_at(desk).days_allowed == old game_at(desk).days_allowed

  // The clerk never gives up while there are days left.
  claim if is_fresh(old game_at(desk)) { game_at(desk).outcome() is not :searching }

  animals = almanac.likely_animals(desk.almanac()).map(animal => Fact.animal(animal))
  search_by(edit desk, usual_form.facts()[..] + animals)
}

// Tries each lead on the map, and all that's inside it. It ends where it began, unless it delivers
// the form or the count closes.
fn search_by(edit desk: Desk, facts: [Fact]) {
  spec before = old game_at(desk)
  claim game_at(desk).trail[0] == before.trail[0]
    and game_at(desk).days_allowed == before.days_allowed
  claim if game_at(desk).outcome() is :searching {
    game_at(desk).trail == before.trail
      and matches_in(before.trail[before.address.size], usual_form) == 0
  }

  decreases 7 - game_at(desk).trail[game_at(desk).address.size].level.depth

  is_street = desk.part_level() is :door
  for part in leads_in_order(desk, facts) {
    desk.visit(part)
    if desk.is_searching() and not is_street { search_by(edit desk, facts) }
    if not desk.is_searching() { return }
    if not is_street { desk.zoom_out() }
  }
}

// The parts that have all of the form's facts, the likeliest first.
fn leads_in_order(desk: Desk, facts: [Fact]) -> List<Size> {
  spec game = game_at(desk)
  claim every part in result { part < game.parts.size }

  // The lost household's part is never passed over.
  claim every at, part in game.parts {
    if matches_in(part, usual_form) > 0 { result.has(at) }
  }

  var leads = List<Size>()
  for part in 0..desk.part_count() {
    if usual_form.facts().all(fact => desk.total(part, fact) > 0) { leads.push(part) }
  }

  leads.sorted_by(part => -expected_matches(desk, part, facts))
}

// How many households would have all of these facts, if they were mixed at random in this part.
fn expected_matches(desk: Desk, part: Size, facts: [Fact]) -> F64 {
  households = F64(desk.total(part, :household))
  var expected = households
  for fact in facts { expected *= F64(desk.total(part, fact)) / households }
  expected
}
