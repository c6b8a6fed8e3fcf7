// The country and the places in it, down to front doors. A place is divided only when someone
// looks inside, and its parts follow from its own seed and census alone.
import random { Rng }
import ./census { Census, tally }
import ./household { Form, Query, are_distinct, everyone, usual_form }
import ./names
import ./nation
import ./settlement

// `depth` is the number of zooms from the whole country.
pub table Level | depth: Int | plural: Str {
  country       | 0          | "countries"
  province      | 1          | "provinces"
  county        | 2          | "counties"
  district      | 3          | "districts"
  parish        | 4          | "parishes"
  ward          | 5          | "wards"
  street        | 6          | "streets"
  door          | 7          | "doors"
}

// A depth is also the size of an address, and the days that it takes to go straight there.
pub const county_depth = Level.county.depth
pub const street_depth = Level.street.depth
pub const door_depth = Level.door.depth

// The claims use these names too, so this holds them to the rules: six zooms, and then a knock.
claim county_depth == 2 and street_depth == 6 and door_depth == 7

pub table level_below(level: Level) -> Level {
  :country         => :province
  :province        => :county
  :county          => :district
  :district        => :parish
  :parish          => :ward
  :ward            => :street
  :street or :door => :door
}

table naming_style(level: Level) -> names.Style {
  :country or :province                    => :land
  :county or :district or :parish or :ward => :town
  :street or :door                         => :street
}

// The lost households live in one county, on different streets.
table spread_among(level: Level) -> settlement.Spread {
  :province or :county => :together
  :street              => :apart
  else                 => :free
}

// `forms` are those that were lost in the whole country, wherever their households live.
pub data Place { name: Text, level: Level, seed: u64, census: Census, forms: List<Form> }

pub fn plain_country(seed: Int) -> Place {
  claim result.forms == [usual_form] and is_whole_country(result)

  var rng = random.new(seed)
  invent_country([usual_form], edit rng)
}

pub fn postbag_country(seed: Int) -> Place {
  claim result.forms.size == 3 and result.forms[0] == usual_form and is_whole_country(result)

  var rng = random.stream(seed, 1)
  invent_country(nation.invent_postbag(edit rng), edit rng)
}

// Each form matches one household, and two others have its trade and its home.
pub spec fn is_whole_country(place: Place) -> Bool {
  place.level is :country and are_distinct(place.forms) and every form in place.forms {
    tally(place.census.groups, form.query()) == 1 and tally(place.census.groups, form.kin()) == 3
  }
}

// A whole country, with one household that matches each form.
pub spec fn is_playable(country: Place) -> Bool {
  country.level is :country
    and country.forms.size > 0
    and every form in country.forms { matches_in(country, form) == 1 }
}

pub spec fn matches_in(place: Place, form: Form) -> Int { tally(place.census.groups, form.query()) }

fn invent_country(take forms: List<Form>, edit rng: Rng) -> Place {
  proved require are_distinct(forms)
  claim result.forms == old forms and is_whole_country(result)

  census = nation.invent(forms, edit rng)
  name = names.invent(:land, 1, "", edit rng)[0]
  Place { name, level: :country, seed: rng.next(), census, forms }
}

pub fn Place.total(self, query: Query) -> Size { @census.total(query) }

// Returns the places that make up this one. A door's only part is a door with the same household.
pub fn Place.parts(self) -> List<Place> {
  // Every total in the smaller places adds up exactly to this one's.
  claim every query: Query {
    result.sum(part => tally(part.census.groups, query)) == tally(@census.groups, query)
  }

  claim every part in result { part.level == level_below(@level) and part.forms == @forms }

  // One household lives behind each door.
  claim every part in result {
    if part.level is :door { tally(part.census.groups, everyone) == 1 }
  }

  // Down to its street, a lost household's kin go wherever it does.
  claim if are_distinct(@forms) {
    every form in @forms {
      every part in result {
        if part.level is not :door and tally(part.census.groups, form.query()) > 0 {
          tally(part.census.groups, form.kin()) == tally(@census.groups, form.kin())
        }
      }
    }
  }

  // Down to their county, the lost households go together. No two of them go to one street.
  claim if are_distinct(@forms) {
    every form in @forms {
      every other in @forms {
        every part in result {
          if other != form and tally(part.census.groups, form.query()) > 0 {
            if part.level is :province | :county {
              tally(part.census.groups, other.query()) == tally(@census.groups, other.query())
            } else if part.level is :street {
              tally(part.census.groups, other.query()) == 0
            } else {
              true
            }
          }
        }
      }
    }
  }

  var rng = random.new(@seed)
  level = level_below(@level)
  censuses = if level is :door {
    @census.one_by_one(edit rng)
  } else {
    weights = settlement.weights(@census, @forms, spread_among(level), edit rng)
    shared_out = @census.share_out(settlement.part_count, weights, edit rng)
    prove if are_distinct(@forms) {
      every form in @forms {
        every other in @forms {
          every part in shared_out {
            if other != form and tally(part.groups, form.query()) > 0 and level is :street {
              tally(part.groups, other.query()) == 0
            }
          }
        }
      }
    }

    shared_out
  }

  part_names = name_parts(level, censuses.size, @name, edit rng)
  var parts = List<Place>()
  for at, census in censuses {
    invariant every query: Query {
      parts.sum(part => tally(part.census.groups, query))
        == censuses[..at].sum(done => tally(done.groups, query))
    }

    parts.push(Place { name: part_names[at], level, seed: rng.next(), census, forms: @forms })
  }

  parts
}

fn name_parts(level: Level, count: Size, parent: Str, edit rng: Rng) -> List<Text> {
  if level is :door { return List.filled_by(count, at => "No. {at + 1}") }
  names.invent(naming_style(level), count, parent, edit rng)
}
