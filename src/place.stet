// The country and the places in it, down to front doors. A place is divided only when someone
// looks inside, and its parts follow from its own seed and census alone.
import random { Rng }
import ./census { Census, tally }
import ./household { Query, everyone, usual_form }
import ./names
import ./nation
import ./settlement

// `depth` is the number of zooms from the whole country.
pub table Level | depth: Int | plural: Str {
  country       | 0          | "countries"
  province      | 1          | "provinces"
  county        | 2          | "counties"
  district      | 3          | "districts"
  parish        | 4          | "parishes"
  ward          | 5          | "wards"
  street        | 6          | "streets"
  door          | 7          | "doors"
}

pub table level_below(level: Level) -> Level {
  :country         => :province
  :province        => :county
  :county          => :district
  :district        => :parish
  :parish          => :ward
  :ward            => :street
  :street or :door => :door
}

table naming_style(level: Level) -> names.Style {
  :country or :province                    => :land
  :county or :district or :parish or :ward => :town
  :street or :door                         => :street
}

pub data Place { name: Text, level: Level, seed: u64, census: Census }

pub fn country(seed: Int) -> Place {
  claim result.level is :country and tally(result.census.groups, usual_form.query()) == 1
  claim tally(result.census.groups, usual_form.kin()) == 3

  var rng = random.new(seed)
  census = nation.invent([usual_form], edit rng)
  Place { name: names.invent(:land, 1, "", edit rng)[0], level: :country, seed: rng.next(), census }
}

pub fn Place.total(self, query: Query) -> Size { @census.total(query) }

// Returns the places that make up this one. A door's only part is a door with the same household.
pub fn Place.parts(self) -> List<Place> {
  // Every total in the smaller places adds up exactly to this one's.
  claim every query: Query {
    result.sum(part => tally(part.census.groups, query)) == tally(@census.groups, query)
  }

  claim every part in result { part.level == level_below(@level) }

  // One household lives behind each door.
  claim every part in result {
    if part.level is :door { tally(part.census.groups, everyone) == 1 }
  }

  // Down to its street, the other beekeepers on houseboats go wherever the lost household does.
  claim every part in result {
    if part.level is not :door and tally(part.census.groups, usual_form.query()) > 0 {
      tally(part.census.groups, usual_form.kin()) == tally(@census.groups, usual_form.kin())
    }
  }

  var rng = random.new(@seed)
  level = level_below(@level)
  censuses = if level is :door {
    @census.one_by_one(edit rng)
  } else {
    @census.share_out(settlement.part_count, settlement.weights(@census, edit rng), edit rng)
  }

  part_names = name_parts(level, censuses.size, @name, edit rng)
  var parts = List<Place>()
  for at, census in censuses {
    invariant every query: Query {
      parts.sum(part => tally(part.census.groups, query))
        == censuses[..at].sum(done => tally(done.groups, query))
    }

    parts.push(Place { name: part_names[at], level, seed: rng.next(), census })
  }

  parts
}

fn name_parts(level: Level, count: Size, parent: Str, edit rng: Rng) -> List<Text> {
  if level is :door { return List.filled_by(count, at => "No. {at + 1}") }
  names.invent(naming_style(level), count, parent, edit rng)
}
