// One search: where the player is, what they've paid to see, and how it ends.
import ./address {
  Address, is_door_for, level_at, lives_at, no_street_is_shared, one_way_down, paid_above, place_at,
  reaches_every_door,
}
import ./best_case { apart_from_first, best_case, days_by, days_together, is_choice, with_first }
import ./census { tally }
import ./household { Form, Query, are_distinct }
import ./leads { Lead, has_lead, leads_among }
import ./place {
  Place, county_depth, door_depth, is_playable, level_below, matches_in, street_depth,
}

part game_rules, game_terms, game_lemmas, outlook_lemmas

pub type Outcome = searching | delivered | count_closed

// How the days that are left compare with the best case that the leads allow.
pub type Outlook = days_to_spare | none_to_spare | too_few

// Here and below, a form goes by its position in the country's list.
pub type Game {
  // The country, and then each place on the way down to the one that's on the map.
  pub readonly trail: List<Place>,
  pub readonly address: Address = [],
  // The parts of the place that's on the map.
  pub readonly parts: List<Place>,
  // The places that were zoomed into and the doors that were knocked on. Each took a day.
  pub readonly visited: List<Address> = [],
  leads: List<Lead>,
  pub readonly days_allowed: Size,
  // The day on which each form was delivered.
  pub readonly delivery_days: List<Size?>,
}
  claim @trail.size == @address.size + 1
  claim @delivery_days.size == @trail[0].forms.size
  claim @visited.size <= @days_allowed

  // Nothing is paid for twice, and nothing is reached without paying for each place on the way.
  claim every i in 0..@visited.size {
    every j in 0..i { @visited[i] != @visited[j] }
  }
  claim every depth in 1..=@address.size { @visited.has(@address[..depth]) }
  claim every paid in @visited {
    paid.size == 1 or (paid.size > 1 and @visited.has(paid[..paid.size - 1]))
  }

  // What's on the map follows from the country and the address, and from nothing else.
  claim every depth in 0..@address.size {
    @trail[depth].parts().get(@address[depth]) == @trail[depth + 1]
  }
  claim @parts == @trail[@address.size].parts()

  // The parts on the map add up to the place that they're in, and are one level below it.
  claim every query: Query {
    @parts.sum(part => tally(part.census.groups, query))
      == tally(@trail[@address.size].census.groups, query)
  }
  claim every part in @parts { part.level == level_below(@trail[@address.size].level) }

  // A door is knocked on, and never entered.
  claim every depth in 1..@trail.size { @trail[depth].level is not :door }

  // No trail to an undelivered form's household goes cold.
  claim keeps_leads(@trail[0], @visited, @leads, @delivery_days)

  // A form is delivered just when its door has been paid for.
  claim every form, day in @delivery_days {
    (day is not none)
      == any paid in @visited { is_door_for(@trail[0], @trail[0].forms[form], paid) }
  }

pub fn Game.new(take country: Place, days_allowed: Size) -> Game {
  claim result.trail == [country] and result.days_allowed == days_allowed
  claim result.visited.is_empty() and result.delivery_days.all(day => day is none)

  parts = country.parts()
  Game {
    leads: leads_among(parts, [], country.forms),
    parts,
    delivery_days: List.filled(country.forms.size, none),
    trail: [country],
    days_allowed,
  }
}

// Running code uses these three, except partway through a move. Game's claims don't hold there, so
// no method can be called, and it reads `@trail`. Claims do too, so as not to depend on these.
pub fn Game.country(self) -> read Place { @trail[0] }

pub fn Game.forms(self) -> [Form] { @trail[0].forms }

pub fn Game.here(self) -> read Place { @trail[@address.size] }

pub fn Game.days_left(self) -> Size { @days_allowed - @visited.size }

fn Game.undelivered(self) -> List<Size> {
  claim are_undelivered(self, result)

  List.filled_by(@delivery_days.size, form => Size(form)).filter(form => not @is_delivered(form))
}

pub fn Game.outlook(self) -> Outlook {
  needed = best_case(@leads, @undelivered()) else return :too_few
  if @days_left() > needed {
    :days_to_spare
  } else if @days_left() == needed {
    :none_to_spare
  } else {
    :too_few
  }
}

pub fn Game.is_delivered(self, form: Size) -> Bool { @delivery_days[form] is not none }

pub fn Game.is_won(self) -> Bool { @delivery_days.all(day => day is not none) }

pub fn Game.outcome(self) -> Outcome {
  // It's won when every form is delivered, even with no days left, and only then.
  claim (result is :delivered)
    == every form in 0..@trail[0].forms.size { @delivery_days[form] is not none }

  if @is_won() { :delivered } else if @days_left() == 0 { :count_closed } else { :searching }
}

pub fn Game.has_visited(self, part: Size) -> Bool { @visited.has(@address + [part]) }

// Whether a part is a place that's been paid for, and has no lead for this form left in it at any
// depth.
pub fn Game.is_exhausted(self, part: Size, form: Size) -> Bool {
  require part < @parts.size, form < @forms().size

  // It's never said of a place where an undelivered form's household lives.
  claim if not @is_delivered(form) and matches_in(@parts[part], @trail[0].forms[form]) > 0 {
    not result
  }

  there = @address + [part]
  proof if not @is_delivered(form) and matches_in(@parts[part], @trail[0].forms[form]) > 0 {
    trail_is_at_its_address(self, @address.size)
    has_lead_inside(self, form, @address, @trail[@address.size], part)
  }

  @parts[part].level is not :door
    and @visited.has(there)
    and not @leads.any(lead => lead.form == form and lead.address.starts_with(there))
}

// Zooms into one of the parts, or knocks if it's a door. It does nothing once the search is over.
pub fn Game.visit(edit self, part: Size) {
  require part < @parts.size
  claim @trail[0] == old @trail[0] and @days_allowed == old @days_allowed

  spec was_searching = not (old self).is_won() and old @visited.size < old @days_allowed
  spec target = old @parts[part]
  spec there = old @address + [part]
  claim if not was_searching { self == old self }

  // It takes a day the first time, and none after that.
  claim if was_searching {
    @visited == if (old @visited).has(there) { old @visited } else { old @visited + [there] }
  }

  // A knock delivers the form that the household matches, once, and nothing else delivers one.
  claim if was_searching {
    every form, day in old @delivery_days {
      if day is none and target.level is :door and matches_in(target, @trail[0].forms[form]) > 0 {
        @delivery_days[form] == @visited.size
      } else {
        @delivery_days[form] == day
      }
    }
  }

  claim if was_searching {
    if target.level is :door {
      @address == old @address and @trail == old @trail
    } else {
      @address == there and @trail == old @trail + [target]
    }
  }

  if @outcome() is not :searching { return }
  proof trail_is_at_its_address(self, @address.size)
  is_new = not @has_visited(part)

  // The move begins here, so from now on it reads fields and calls no method of Game's.
  if is_new {
    next = @address + [part]
    @leads.retain(lead => lead.address != next)
    @visited.push(next)
  }

  chosen = @parts[part]
  if chosen.level is :door {
    for form in 0..@delivery_days.size {
      if @delivery_days[form] is none and chosen.total(@trail[0].forms[form].query()) > 0 {
        @delivery_days[form] = @visited.size
      }
    }
  } else {
    @address.push(part)
    @parts = chosen.parts()
    @trail.push(chosen)
    if is_new {
      @leads.append(leads_among(@parts, @address, @trail[0].forms))
    }
  }
}

// Goes back to the place that contains this one, if there is one and the search isn't over.
pub fn Game.zoom_out(edit self) {
  // It's free, and neither wins nor loses.
  claim @visited == old @visited and @days_allowed == old @days_allowed
  claim @delivery_days == old @delivery_days and @trail[0] == old @trail[0]
  claim if not @is_won() and @visited.size < @days_allowed and not (old @address).is_empty() {
    @address == (old @address)[..old @address.size - 1]
      and @trail == (old @trail)[..old @address.size]
  }

  if @outcome() is not :searching or @address.is_empty() { return }
  _ = @address.pop()
  _ = @trail.pop()
  @parts = @trail[@address.size].parts()  // It can't call `here` until the parts are right again.
}

// The part that a form's household lives in, if it's in this place at all.
pub fn Game.right_part(self, form: Size) -> Size? {
  require form < @forms().size
  spec lost = @trail[0].forms[form]
  claim (result is not none) == (matches_in(@trail[@address.size], lost) > 0)
  claim if result is some(part) { part < @parts.size and matches_in(@parts[part], lost) > 0 }

  query = @forms()[form].query()
  @parts.find_where(part => part.total(query) > 0)
}
