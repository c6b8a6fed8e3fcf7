// One search: where the player is, what they've paid to see, and how it ends.
import ./census { tally }
import ./household { Query, usual_form }
import ./place { Place, level_below }

part game_proofs

// The position of a place in its parent, for each zoom from the whole country.
pub type Address = List<Size>

pub type Outcome = searching | delivered | count_closed

pub type Game {
  // The country, and then each place on the way down to the one that's on the map.
  pub readonly trail: List<Place>,
  pub readonly address: Address = [],
  // The parts of the place that's on the map.
  pub readonly parts: List<Place>,
  // The places that were zoomed into and the doors that were knocked on. Each took a day.
  pub readonly visited: List<Address> = [],
  // The places and doors that have been on the map with all of the form's facts, and not visited.
  leads: List<Address>,
  pub readonly days_allowed: Size,
  pub readonly is_delivered: Bool = false,
}
  claim @trail.size == @address.size + 1
  claim @visited.size <= @days_allowed

  // Nothing is paid for twice, and nothing is reached without paying for each place on the way.
  claim every i in 0..@visited.size {
    every j in 0..i { @visited[i] != @visited[j] }
  }
  claim every depth in 1..=@address.size { @visited.has(@address[..depth]) }
  claim every paid in @visited {
    paid.size == 1 or (paid.size > 1 and @visited.has(paid[..paid.size - 1]))
  }

  // What's on the map follows from the country and the address, and from nothing else.
  claim every depth in 0..@address.size {
    @trail[depth].parts().get(@address[depth]) == @trail[depth + 1]
  }
  claim @parts == @trail[@address.size].parts()

  // The parts on the map add up to the place that they're in, and are one level below it.
  claim every query: Query {
    @parts.sum(part => tally(part.census.groups, query))
      == tally(@trail[@address.size].census.groups, query)
  }
  claim every part in @parts { part.level == level_below(@trail[@address.size].level) }

  // A door is knocked on, and never entered.
  claim every depth in 1..@trail.size { @trail[depth].level is not :door }

pub spec fn matches_in(place: Place) -> Int { tally(place.census.groups, usual_form.query()) }

pub fn Game.new(take country: Place, days_allowed: Size) -> Game {
  claim result.trail == [country] and result.days_allowed == days_allowed
  claim result.visited.is_empty() and not result.is_delivered

  parts = country.parts()
  Game { leads: leads_among(parts, []), parts, trail: [country], days_allowed }
}

fn leads_among(parts: [Place], address: Address) -> List<Address> {
  var leads = List<Address>()
  for at, part in parts {
    if usual_form.facts().all(fact => part.total(fact.query()) > 0) { leads.push(address + [at]) }
  }

  leads
}

pub fn Game.country(self) -> read Place { @trail[0] }

pub fn Game.here(self) -> read Place { @trail[@address.size] }

pub fn Game.days_left(self) -> Size { @days_allowed - @visited.size }

// Whether a day would be left over if the nearest lead were the right one. The way back to a lead
// is free. This only goes by totals that have been shown, so it gives nothing away.
pub fn Game.has_days_to_spare(self) -> Bool {
  @leads.any(lead => @days_left() > fewest_days + 1 - lead.size)
}

pub fn Game.outcome(self) -> Outcome {
  if @is_delivered { :delivered } else if @days_left() == 0 { :count_closed } else { :searching }
}

pub fn Game.has_visited(self, part: Size) -> Bool { @visited.has(@address + [part]) }

// Whether a part is a place that's been paid for, and has no lead left in it at any depth.
pub fn Game.is_exhausted(self, part: Size) -> Bool {
  require part < @parts.size

  there = @address + [part]
  @parts[part].level is not :door
    and @visited.has(there)
    and not @leads.any(lead => lead.starts_with(there))
}

// Zooms into one of the parts, or knocks if it's a door. It does nothing once the search is over.
pub fn Game.visit(edit self, part: Size) {
  require part < @parts.size
  claim @trail[0] == old @trail[0] and @days_allowed == old @days_allowed

  spec was_searching = not old @is_delivered and old @visited.size < old @days_allowed
  spec target = old @parts[part]
  spec there = old @address + [part]
  claim if not was_searching { self == old self }

  // It takes a day the first time, and none after that.
  claim if was_searching {
    @visited == if (old @visited).has(there) { old @visited } else { old @visited + [there] }
  }

  // A knock wins if the household matches the form, and nothing else wins.
  claim if was_searching {
    @is_delivered == (target.level is :door and matches_in(target) > 0)
  }

  claim if was_searching {
    if target.level is :door {
      @address == old @address and @trail == old @trail
    } else {
      @address == there and @trail == old @trail + [target]
    }
  }

  if @outcome() is not :searching { return }
  is_new = not @has_visited(part)
  if is_new {
    next = @address + [part]
    @leads.retain(lead => lead != next)
    @visited.push(next)
  }

  chosen = @parts[part]
  if chosen.level is :door {
    @is_delivered = chosen.total(usual_form.query()) > 0
  } else {
    @address.push(part)
    @parts = chosen.parts()
    @trail.push(chosen)
    if is_new { @leads.append(leads_among(@parts, @address)) }
  }
}

// Goes back to the place that contains this one, if there is one and the search isn't over.
pub fn Game.zoom_out(edit self) {
  // It's free, and neither wins nor loses.
  claim @visited == old @visited and @days_allowed == old @days_allowed
  claim @is_delivered == old @is_delivered and @trail[0] == old @trail[0]
  claim if not @is_delivered and @visited.size < @days_allowed and not (old @address).is_empty() {
    @address == (old @address)[..old @address.size - 1]
      and @trail == (old @trail)[..old @address.size]
  }

  if @outcome() is not :searching or @address.is_empty() { return }
  _ = @address.pop()
  _ = @trail.pop()
  @parts = @trail[@address.size].parts()
}

// The part that the lost household lives in, if it's in this place at all.
pub fn Game.right_part(self) -> Size? {
  claim (result is not none) == (matches_in(@trail[@address.size]) > 0)
  claim if result is some(part) { part < @parts.size and matches_in(@parts[part]) > 0 }

  @parts.find_where(part => part.total(usual_form.query()) > 0)
}

// Six zooms to the street, and one knock.
pub const fewest_days = 7

// A whole country, with one household that matches the form.
pub spec fn is_playable(country: Place) -> Bool {
  country.level is :country and matches_in(country) == 1
}

// Plays a country without a wrong turn, which is how the address is found after a search.
pub fn go_straight(country: Place, days_allowed: Size) -> Game {
  // Any game that allows the fewest days can be won.
  claim if is_playable(country) and days_allowed >= fewest_days { result.is_delivered }
  claim result.trail[0] == country and result.days_allowed == days_allowed

  spec is_fair = is_playable(country) and days_allowed >= fewest_days
  var search = Game(country, days_allowed)
  for day in 0..fewest_days {
    invariant search.visited.size <= day
    invariant if is_fair and day < fewest_days {
      not search.is_delivered
        and search.trail[search.address.size].level.depth == day
        and matches_in(search.trail[search.address.size]) > 0
    }

    invariant if is_fair and day == fewest_days { search.is_delivered }

    if search.right_part() is some(part) { search.visit(part) }
  }

  search
}
