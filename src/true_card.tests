// The census card as it should read, for the tests. It finds the addresses by itself, from the
// country.
import ./app { App }
import ./household { Animal, Form, Query, usual_form }
import ./place { Place }

// The names on the way to a form's household, from its door up, and the animal that it keeps.
fn look_up(country: Place, form: Form) -> (List<Text>, Animal) {
  var place = copy country, names = List<Text>()
  while place.level is not :door {
    place = place.parts().filter(part => part.total(form.query()) == 1)[0]
    names.insert(0, place.name)
  }

  (names, Animal.all.filter(animal => place.total(Query { animal }) == 1)[0])
}

// A plain game's card, once it's filled in.
pub fn true_plain_card(app: App) -> List<Text> {
  (names, animal) = look_up(app.game.country(), usual_form)
  [
    "CENSUS OF {app.game.country().name.upper_ascii()}",
    "Country no. {app.game_number}",
    "Trade a beekeeper",
    "Family three children",
    "Home a houseboat",
    "Animal {animal.phrase}",
    "Address",
    "{names[0]}, {names[1]}",
    "{names[2]}, {names[3]}",
    "{names[4]}, {names[5]}",
    names[6],
  ]
}

pub fn true_postbag_heading(app: App) -> Text {
  "CENSUS OF {app.game.country().name.upper_ascii()} Postbag no. {app.game_number}"
}

// A postbag's card, once it's filled in. `days` has each form's day of delivery.
pub fn true_postbag_card(app: App, days: [Int?]) -> List<Text> {
  var lines: List<Text> = [true_postbag_heading(app)]
  for at, form in app.game.forms() {
    (names, animal) = look_up(app.game.country(), form)
    facts = "{form.trade.phrase}, {form.children.phrase}, {form.home.phrase}"
    fate = if days[at] is some(day) { "Delivered on day {day}" } else { "Not delivered" }
    lines.push("Form {at + 1} {facts} and {animal.phrase}")
    lines.push("{names[0]}, {names[1]}, {names[2]}, {names[3]},")
    lines.push("{names[4]}, {names[5]}, {names[6]} {fate}")
  }

  lines
}
