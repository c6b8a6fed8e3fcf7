// The census office's clerk, who searches by the totals and the almanac, as a player does. The
// clerk tries each country first, so that nobody is given fewer days than reasoning needs.
import ./almanac
import ./game { Game }
import ./household { Fact, everyone, form_facts }
import ./place { Place }

const usual_days = 11

// A clerk that ran out of days couldn't say how many more were needed.
const no_deadline = Size.largest()

pub fn days_needed(country: Place) -> Size {
  animals = almanac.likely_animals(country.census).map(animal => Fact.animal(animal))
  days_to_deliver(country, form_facts[..] + animals)
}

// Returns the usual days, or one more than the clerk needs if the totals are that misleading.
pub fn days_to_allow(clerks_days: Size) -> Size { max(usual_days, clerks_days + 1) }

fn days_to_deliver(country: Place, facts: [Fact]) -> Size {
  var search = Game(country, no_deadline)
  while search.outcome() is :searching {
    if best_lead(search, facts) is some(part) {
      search.visit(part)
    } else {
      if search.address.is_empty() { panic("the lost household's places all have its facts") }
      search.zoom_out()
    }
  }

  search.visited.size
}

// The likeliest part that hasn't been tried, of those that have all of the form's facts.
fn best_lead(search: Game, facts: [Fact]) -> Size? {
  var leads = List<Size>()
  for at, part in search.parts {
    is_lead = form_facts.all(fact => part.total(fact.query()) > 0)
    if is_lead and not search.has_visited(at) { leads.push(at) }
  }

  leads.max_by(at => expected_matches(search.parts[at], facts))
}

// How many households would have all of these facts, if they were mixed at random in this place.
fn expected_matches(part: Place, facts: [Fact]) -> F64 {
  households = F64(part.total(everyone))
  var expected = households
  for fact in facts { expected *= F64(part.total(fact.query())) / households }
  expected
}
