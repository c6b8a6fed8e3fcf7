// The census office's clerk, who searches by the totals and the almanac, as a player does. All that
// the clerk knows of a country comes from the desk.
import ./almanac
import ./desk { Desk }
import ./household { Fact, form_facts }

pub fn search(edit desk: Desk) {
  animals = almanac.likely_animals(desk.almanac()).map(animal => Fact.animal(animal))
  search_by(edit desk, form_facts[..] + animals)
}

fn search_by(edit desk: Desk, facts: [Fact]) {
  while desk.is_searching() {
    if best_lead(desk, facts) is some(part) {
      desk.visit(part)
    } else {
      if not desk.can_zoom_out() { panic("the lost household's places all have its facts") }
      desk.zoom_out()
    }
  }
}

// The likeliest part that hasn't been tried, of those that have all of the form's facts.
fn best_lead(desk: Desk, facts: [Fact]) -> Size? {
  var leads = List<Size>()
  for part in 0..desk.part_count() {
    is_lead = form_facts.all(fact => desk.total(part, fact) > 0)
    if is_lead and not desk.has_visited(part) { leads.push(part) }
  }

  leads.max_by(part => expected_matches(desk, part, facts))
}

// How many households would have all of these facts, if they were mixed at random in this part.
fn expected_matches(desk: Desk, part: Size, facts: [Fact]) -> F64 {
  households = F64(desk.total(part, :household))
  var expected = households
  for fact in facts { expected *= F64(desk.total(part, fact)) / households }
  expected
}
