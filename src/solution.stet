// Who a form belongs to and where they live, which a report tells once the search is over.
import ./address { Address }
import ./game { Game }
import ./household { Household }
import ./straight { go_straight }

pub data Solution {
  household: Household,
  street: Address,
  // The name of each place on the way, from the province down to the door.
  names: List<Text>,
}

// Finds the door in a game of its own, so the player's is left as it was.
pub fn Solution.new(played: Game, form: Size) -> Solution {
  solved = go_straight(played.country(), played.days_allowed, [form])
  door = solved.parts[solved.right_part(form) else panic("it's on the household's street")]
  Solution {
    household: door.census.groups[0].household,
    street: solved.address,
    names: solved.trail[1..].map(place => copy place.name) + [door.name],
  }
}
