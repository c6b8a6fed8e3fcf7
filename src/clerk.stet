// The census office's clerk, who searches by the totals and the almanac, as a player does. All that
// the clerk knows of a country comes from the desk.
import ./almanac
import ./desk { Desk, game_at }
import ./game { Game, is_playable, matches_in }
import ./household { Fact, usual_form }

part clerk_proofs

// A game that hasn't begun, in a whole country.
pub spec fn is_fresh(game: Game) -> Bool { is_playable(game.trail[0]) and game.visited.is_empty() }

pub fn search(edit desk: Desk) {
  claim game_at(desk).trail[0] == old game_at(desk).trail[0]
  claim game_at(desk).days_allowed == old game_at(desk).days_allowed

  // The clerk never gives up while there are days left.
  claim if is_fresh(old game_at(desk)) { game_at(desk).outcome() is not :searching }

  animals = almanac.likely_animals(desk.almanac()).map(animal => Fact.animal(animal))
  search_by(edit desk, usual_form.facts()[..] + animals)
}

fn search_by(edit desk: Desk, facts: [Fact]) {
  claim game_at(desk).trail[0] == old game_at(desk).trail[0]
  claim game_at(desk).days_allowed == old game_at(desk).days_allowed
  claim if is_fresh(old game_at(desk)) { game_at(desk).outcome() is not :searching }

  spec start = game_at(desk)
  while desk.is_searching() {
    invariant if is_fresh(start) and not game_at(desk).is_delivered {
      never_turned_back(game_at(desk))
    }

    decreases 2 * (game_at(desk).days_allowed - game_at(desk).visited.size)
      + game_at(desk).address.size

    spec before = game_at(desk)
    if best_lead(desk, facts) is some(part) {
      desk.visit(part)
      proof if is_fresh(start) and not game_at(desk).is_delivered {
        after_a_visit(before, part, game_at(desk))
      }
    } else {
      proof if is_fresh(start) { off_the_trail(before) }

      // This never returns in a whole country, which has the household and so has a lead.
      if not desk.can_zoom_out() { return }
      desk.zoom_out()
      proof if is_fresh(start) { after_going_back(before, game_at(desk)) }
    }
  }
}

// The likeliest part that hasn't been tried, of those that have all of the form's facts.
fn best_lead(desk: Desk, facts: [Fact]) -> Size? {
  spec game = game_at(desk)
  claim if result is some(part) {
    part < game.parts.size and not game.visited.has(game.address + [part])
  }

  // The lost household's part is never passed over.
  claim if result is none {
    every at, part in game.parts {
      if matches_in(part) > 0 { game.visited.has(game.address + [at]) }
    }
  }

  var leads = List<Size>()
  for part in 0..desk.part_count() {
    invariant every lead in leads { lead < part and not game.visited.has(game.address + [lead]) }
    invariant if leads.is_empty() {
      every at in 0..part {
        if matches_in(game.parts[at]) > 0 { game.visited.has(game.address + [at]) }
      }
    }

    is_lead = usual_form.facts().all(fact => desk.total(part, fact) > 0)
    if is_lead and not desk.has_visited(part) { leads.push(part) }
  }

  leads.max_by(part => expected_matches(desk, part, facts))
}

// How many households would have all of these facts, if they were mixed at random in this part.
fn expected_matches(desk: Desk, part: Size, facts: [Fact]) -> F64 {
  households = F64(desk.total(part, :household))
  var expected = households
  for fact in facts { expected *= F64(desk.total(part, fact)) / households }
  expected
}
