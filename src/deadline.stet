// Sets a country's days. The clerk tries it first, so that nobody is given fewer days than
// reasoning needs.
import ./clerk
import ./desk { Desk }
import ./game { Game }
import ./mode { Mode }
import ./place { Place, is_playable }

// What a player may ask for in place of the usual days.
pub type ChosenDays = Int where 7 <= it <= 99

// A clerk that ran out of days couldn't say how many more were needed.
const no_deadline = Size.largest()

// The game as the clerk leaves it.
pub fn clerks_game(country: Place) -> Game {
  claim terminates
  claim result.trail[0] == country
  claim if is_playable(country) { result.is_won() }

  // Every day in it was spent by the clerk, and not by someone who knows the address.
  claim never uses game.Game.visit except [clerk.search]

  var desk = Desk(Game(country, no_deadline))
  clerk.search(edit desk)
  desk.into_game()
}

pub fn clerks_days(country: Place) -> Size { clerks_game(country).visited.size }

// Returns the usual days, or one more than the clerk needs if the totals are that misleading. A
// player's choice takes the place of both, and gives way only if it's too few for the clerk.
pub fn days_to_allow(mode: Mode, days_needed: Size, chosen_days: ChosenDays? = none) -> Size {
  if chosen_days is some(days) { return max(days, days_needed) }
  max(mode.usual_days, days_needed + 1)
}
