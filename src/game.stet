// One search: where the player is, what they've paid to see, and how it ends.
import ./household { lost_form }
import ./place { Place }

// The position of a place in its parent, for each zoom from the whole country.
pub type Address = List<Size>

pub type Outcome = searching | delivered | count_closed

pub type Game {
  // The country, and then each place on the way down to the one that's on the map.
  pub readonly trail: List<Place>,
  pub readonly address: Address = [],
  // The parts of the place that's on the map.
  pub readonly parts: List<Place>,
  // The places that were zoomed into and the doors that were knocked on. Each took a day.
  pub readonly visited: List<Address> = [],
  pub readonly days_allowed: Size,
  pub readonly is_delivered: Bool = false,
}
  claim @trail.size == @address.size + 1
  claim @visited.size <= @days_allowed

pub fn Game.new(take country: Place, days_allowed: Size) -> Game {
  Game { parts: country.parts(), trail: [country], days_allowed }
}

pub fn Game.country(self) -> read Place { @trail[0] }

pub fn Game.here(self) -> read Place { @trail[@address.size] }

pub fn Game.days_left(self) -> Size { @days_allowed - @visited.size }

pub fn Game.outcome(self) -> Outcome {
  if @is_delivered { :delivered } else if @days_left() == 0 { :count_closed } else { :searching }
}

pub fn Game.has_visited(self, part: Size) -> Bool { @visited.has(@address + [part]) }

// Zooms into one of the parts, or knocks if it's a door. It does nothing once the search is over.
pub fn Game.visit(edit self, part: Size) {
  require part < @parts.size

  if @outcome() is not :searching { return }
  if not @has_visited(part) { @visited.push(@address + [part]) }
  chosen = @parts[part]
  if chosen.level is :door {
    @is_delivered = chosen.total(lost_form) > 0
  } else {
    @address.push(part)
    @parts = chosen.parts()
    @trail.push(chosen)
  }
}

// Goes back to the place that contains this one, if there is one and the search isn't over.
pub fn Game.zoom_out(edit self) {
  if @outcome() is not :searching or @address.is_empty() { return }
  _ = @address.pop()
  _ = @trail.pop()
  @parts = @trail[@address.size].parts()
}

// The part that the lost household lives in, if it's in this place at all.
pub fn Game.right_part(self) -> Size? { @parts.find_where(part => part.total(lost_form) > 0) }

// Six zooms to the street, and one knock.
pub const fewest_days = 7

// Plays a country without a wrong turn, which is how the address is found after a search.
pub fn go_straight(country: Place) -> Game {
  var search = Game(country, fewest_days)
  for _ in 0..fewest_days {
    search.visit(search.right_part() else panic("one of the parts has the household"))
  }

  search
}
