// The search page as it should be, for the tests. The player decides by that page, so these read
// all of it and compare it with the game: the top and status lines, then the ledger, then the map.
import vectors { vec2 }
import extra/tui { Color }
import ./address { Address }
import ./app { App }
import ./best_case_model { try_every_choice }
import ./household { Animal, Children, Fact, Form, Home, Query, Trade, everyone }
import ./paint { alarm, delivered_green, hue, paper, shade }
import ./place { Place }
import ./screen { Ledger, Picture, Screen, Word, joined }

pub fn expect_true_page(app: App, screen: Screen) {
  expect_true_header(app, screen)
  line = true_status(app)
  expect screen.line(screen.cells.size - 2) == line
  color = if line.contains(" was delivered to ") { delivered_green } else { paper }
  expect status_is_in(screen, color.color())
  action = if app.game.address.size == 6 { "knock" } else { "zoom" }
  expect screen.line(screen.cells.size - 1).contains(" Enter {action} ")

  ledger = screen.ledger()
  expect_true_ledger(app, ledger)

  // There are bars whenever each part can have two rows.
  if 2 * app.game.parts.size <= screen.cells.size - 8 { expect_true_bars(ledger) }

  picture = screen.picture()
  expect joined(picture.legend) == "{facts_of(app)[app.column()].title()} none most"
  expect picture.legend[0].style.color == hue(app.column()).color()
  if app.game.here().level is :street {
    expect_true_street(app, screen, picture)
  } else {
    expect_true_labels(app, screen, picture)
    expect_true_shapes(app, screen, picture)
  }
}

fn form_in_hand(app: App) -> Form { app.game.trail[0].forms[app.in_hand] }

fn facts_of(app: App) -> List<Fact> { form_in_hand(app).facts()[..] + [app.spare_fact()] }

fn totals_of(place: Place, facts: [Fact]) -> List<Int> {
  facts.map(fact => Int(place.total(fact.query())))
}

fn was_visited(app: App, part: Size) -> Bool { app.game.visited.has(app.game.address + [part]) }

// A form's leads in this place. This searches the paid places afresh, and doesn't use the game's
// list of leads.
fn leads_in(app: App, form: Form, place: Place, address: Address) -> List<Address> {
  if totals_of(place, form.facts()).has(0) { return [] }
  if not address.is_empty() and not app.game.visited.has(address) { return [address] }
  if place.level is :door { return [] }
  var found = List<Address>()
  for at, part in place.parts() { found.append(leads_in(app, form, part, address + [at])) }
  found
}

fn true_mark(app: App, part: Size) -> Str {
  if not was_visited(app, part) { return "" }
  place = app.game.parts[part]
  leads = leads_in(app, form_in_hand(app), place, app.game.address + [part])
  if place.level is :door or not leads.is_empty() { return "✓" }

  // Whatever the rule, a cross mustn't put the player off the right trail.
  expect place.total(form_in_hand(app).query()) == 0
  "✗"
}

pub fn expect_true_header(app: App, screen: Screen) {
  spent = app.game.visited.size
  left = app.game.days_allowed - spent
  best = days_by_leads(app)
  warning = if left < best { ", too few" } else { "" }
  has_gauge = app.game.days_allowed + warning.size <= screen.cells[0].size - 66
  gauge = if has_gauge { "{"●".repeat(left)}{"○".repeat(spent)} " } else { "" }
  days = if left == 1 { "1 day" } else { "{left} days" }
  Form { trade, children, home } = form_in_hand(app)
  form = "{trade.phrase}, {children.phrase} and {home.phrase}"
  expect screen.line(0) == "Find {form} {gauge}{days} left{warning}"
  expect days_are_red(screen) == (left <= best)

  var line = screen.line(1), room = screen.cells[1].size
  if app.mode is :postbag {
    forms = List.filled_by(3, at => {
      tick = if app.game.delivery_days[at] is none { "" } else { "✓" }
      if at == app.in_hand { "[{at + 1}]" } else { "{tick}{at + 1}" }
    })

    line = "{line.strip_suffix(" Tab form {forms.join(" ")}") else panic("{line}")}"
    room -= 22
  }

  // A long way loses its first names, and only if the window is narrow.
  way = app.game.trail.map(place => copy place.name).join(" › ")
  if line.strip_prefix("…") is some(rest) {
    expect way.ends_with(rest) and way.char_count() > room - 6
  } else {
    expect line == way
  }
}

// The best case, by those leads and a slow model.
fn days_by_leads(app: App) -> Int {
  var choices = List<List<Address>>()
  for at, form in app.game.trail[0].forms {
    if app.game.delivery_days[at] is none {
      choices.push(leads_in(app, form, app.game.trail[0], []))
    }
  }

  try_every_choice(choices) else panic("each form's door is untried")
}

pub fn days_are_red(screen: Screen) -> Bool {
  color = screen.words(0, 0, screen.cells[0].size).last()?.style.color
  expect color == alarm.color() or color == paper.color()
  color == alarm.color()
}

fn true_status(app: App) -> Text {
  (part, is_free) = (app.game.parts[app.selected], was_visited(app, app.selected))
  if app.game.address.size == 6 {
    door = "No. {app.selected + 1}"
    if not is_free { return "{door}: knocking here with the form takes a day." }

    trade = Trade.all.filter(trade => part.total(Query { trade }) == 1)[0]
    children = Children.all.filter(children => part.total(Query { children }) == 1)[0]
    home = Home.all.filter(home => part.total(Query { home }) == 1)[0]
    animal = Animal.all.filter(animal => part.total(Query { animal }) == 1)[0]
    if app.game.trail[0].forms.find(Form { trade, children, home }) is some(at) {
      day = 1 + (app.game.visited.find(app.game.address + [app.selected]) else panic("it's paid"))
      who = "{trade.phrase} with {home.phrase}"
      return "Form {at + 1} was delivered to {door}, {who}, on day {day}."
    }

    return "{door} has {trade.phrase}, {children.phrase}, {home.phrase} and {animal.phrase}."
  }

  kind = ["province", "county", "district", "parish", "ward", "street"][app.game.address.size]
  cost = if is_free { "Going in again is free." } else { "Zooming in takes a day." }
  "{part.name} is a {kind} of {part.total(everyone).with_noun("household")}. {cost}"
}

pub fn status_is_in(screen: Screen, color: Color) -> Bool {
  words = screen.words(screen.cells.size - 2, 0, screen.cells[0].size)
  words.all(word => word.style.color == color)
}

fn expect_true_ledger(app: App, ledger: Ledger) {
  (parts, facts) = (app.game.parts, facts_of(app))
  kinds = ["provinces", "counties", "districts", "parishes", "wards", "streets", "doors"]
  headings = facts.map(fact => "{fact.heading()}").join(" ")
  if app.in_hand == 0 { expect headings.starts_with("bees 3 kids boats ") }
  kind = if parts.size == 1 { "door" } else { kinds[app.game.address.size] }
  expect ledger.headings == "{parts.size} {kind} {headings}"
  expect ledger.tinted_heading == facts[app.column()].heading()
  expect ledger.sum.name == app.game.here().name
  expect ledger.sum.totals == totals_of(app.game.here(), facts)

  // The rows are a stretch of the parts that has the selected one, and it says if there are more.
  first = parts.find_where(part => part.name == ledger.entries[0].name) else panic("it's no part")
  expect first <= app.selected < first + ledger.entries.size
  expect ledger.entries.size >= min(parts.size, 12)
  expect ledger.has_more_above == (first > 0)
  expect ledger.has_more_below == (first + ledger.entries.size < parts.size)
  for row, entry in ledger.entries {
    at = first + row
    expect entry.name == parts[at].name and entry.totals == totals_of(parts[at], facts)
    expect entry.is_selected == (at == app.selected) and entry.mark == true_mark(app, at)
  }

  if ledger.entries.size == parts.size {
    for column, sum in ledger.sum.totals {
      expect ledger.entries.sum(entry => entry.totals[column]) == sum
    }
  }
}

// A bar is as long beside the column's longest as its total is beside the largest, rounded up.
fn expect_true_bars(ledger: Ledger) {
  for column in 0..4 {
    largest = ledger.entries.max_by(entry => entry.totals[column]) else panic("it has no rows")
    (most, longest) = (largest.totals[column], largest.bars[column])
    expect if most == 0 { longest == 0 } else { longest >= 6 }
    for entry in ledger.entries {
      expect entry.bars[column] == (entry.totals[column] * longest).ceil_div(max(most, 1))
    }
  }
}

fn tinted_totals_of(app: App) -> List<Size> {
  app.game.parts.map(part => part.total(facts_of(app)[app.column()].query()))
}

fn shades_of(app: App) -> List<Color> {
  totals = tinted_totals_of(app)
  totals.map(total => shade(total, totals.max() else 0, hue(app.column())).color())
}

// The part whose shape is under a pixel. A cell has two pixels, one above the other.
fn part_under(app: App, picture: Picture, column: Int, half_row: Int) -> Size? {
  x = F64(column - picture.left) / F64(picture.right - picture.left)
  y = F64(half_row - 2 * picture.top) / F64(2 * (picture.bottom - picture.top))
  :part(number) = app.chart.at(vec2(x, y)) else return none
  number
}

pub fn expect_true_labels(app: App, screen: Screen, picture: Picture) {
  (labels, totals, shades) = (picture.labels(), tinted_totals_of(app), shades_of(app))
  expect labels.size == 7 and picture.words.size == 14
  for at, part in app.game.parts {
    name = if picture.right - picture.left >= 56 { part.name[..] } else { part.name[..1] }
    written = "{true_mark(app, at)}{name}"
    label = labels.first_where(label => label.name.text == written) else panic("{written} is lost")
    expect label.total.number() == totals[at]
    expect label.total.style.reverse == (at == app.selected)
    if at != app.selected {
      for word in [label.name, label.total] {
        cells = screen.cells[word.row][word.start..word.end]
        expect cells.all(cell => cell.style.background == shades[at])
      }
    }

    // Both lines are written on their own part, though a long one may overhang it.
    expect is_on(app, picture, label.name, at) and is_on(app, picture, label.total, at)
  }
}

pub fn is_on(app: App, picture: Picture, word: Word, part: Size) -> Bool {
  for column in word.start..word.end {
    for half_row in 2 * word.row..2 * word.row + 2 {
      if part_under(app, picture, column, half_row) == part { return true }
    }
  }

  false
}

// Each shape is filled with its own part's shade, and the light outline is the selected part's.
fn expect_true_shapes(app: App, screen: Screen, picture: Picture) {
  shades = shades_of(app)
  var outline_cells = 0
  for row in picture.top..picture.bottom {
    for column in picture.left..picture.right {
      // The space in a street's name is part of its label.
      if picture.words.any(word => word.row == row and word.start <= column < word.end) { continue }

      cell = screen.cells[row][column]
      if cell.char is ' ' and not cell.style.reverse {
        if part_under(app, picture, column, 2 * row) is some(at) {
          expect cell.style.background == shades[at]
        }
      } else if cell.char is '█' | '▀' | '▄' and cell.style.color == paper.color() {
        near = List.filled_by(6, at => part_under(app, picture, column + at % 2, 2 * row + at / 2))
        expect near.has(app.selected)
        outline_cells += 1
      }
    }
  }

  expect outline_cells > 0
}

fn expect_true_street(app: App, screen: Screen, picture: Picture) {
  houses = picture.words.sorted_by(house => (house.end - house.text.count("✓"), house.row))
  doors = houses.map(house => (house.text.trim_suffix("✓").to_int() else panic("{house.text}")) - 1)
  expect doors == List.filled_by(doors.size, at => doors[0] + at) and doors.has(app.selected)
  if app.game.parts.size <= 30 { expect doors.size == app.game.parts.size }

  totals = tinted_totals_of(app)
  for at, house in houses {
    door = doors[at]
    walls = if totals[door] == 1 { hue(app.column()) } else { shade(0, 1, paper) }
    roof = if door == app.selected { paper } else { walls.toward(paint.night, 35) }
    expect house.style.background == walls.color()
    expect screen.cells[house.row - 1][house.start].style.color == roof.color()
    expect house.text.ends_with("✓") == was_visited(app, door)
    expect house.style.underline == (door == app.selected)
  }
}
