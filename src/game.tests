import ./household { usual_form }

fn right(game: Game) -> Size { game.right_part(0) else panic("it's off the trail") }

fn wrong(game: Game) -> Size { (right(game) + 1) % game.parts.size }

// Returns a game that has gone straight to the lost household's street.
fn on_the_street(seed: Int, days: Size) -> Game {
  var game = Game(place.plain_country(seed), days)
  for _ in 0..6 { game.visit(right(game)) }
  game
}

test "a zoom costs a day, and going back or going in again is free" {
  var game = Game(place.plain_country(1), 10)
  province = game.parts[2]
  game.visit(2)
  expect game.here() == province and game.days_left() == 9
  game.zoom_out()
  game.zoom_out()
  expect game.here() == game.country() and game.has_visited(2) and not game.has_visited(3)
  game.visit(2)
  expect game.here() == province and game.days_left() == 9
  game.visit(2)
  expect game.days_left() == 8
}

test "the right door wins, even on the last day" (seed: Int) {
  var game = on_the_street(seed, 7)
  expect game.here().level is :street and game.outcome() is :searching
  game.visit(right(game))
  expect game.outcome() is :delivered and game.days_left() == 0
}

test "a wrong door costs a day, once" (seed: Int) {
  var game = on_the_street(seed, 10)
  game.visit(wrong(game))
  game.visit(wrong(game))
  expect game.outcome() is :searching and game.days_left() == 3 and game.here().level is :street
}

test "nothing can be done after the count closes, or after the delivery" {
  var game = on_the_street(1, 7)
  game.visit(each(wrong(game), right(game)))
  ended = game
  game.visit(right(game))
  game.visit(wrong(game))
  game.zoom_out()
  expect game == ended and game.outcome() is not :searching
}

type Turn = Size where it < 3
type Step = into(Turn) | out

test "a place is the same whatever was explored before it" (seed: Int, steps: [Step]) {
  var wanderer = Game(place.plain_country(seed), 1_000)
  for step in steps.first_items(40) {
    match step {
      :into(turn) => if turn < wanderer.parts.size { wanderer.visit(turn) }
      :out => wanderer.zoom_out()
    }
  }

  var direct = Game(place.plain_country(seed), 1_000)
  for part in wanderer.address { direct.visit(part) }
  expect direct.trail == wanderer.trail and direct.parts == wanderer.parts
}

test "the two other beekeepers on houseboats live on the lost household's street" (seed: Int) {
  game = on_the_street(seed, 7)
  moored = Query { trade: :beekeeper, home: :houseboat }
  doors = game.parts.filter(door => door.total(moored) == 1)
  expect doors.size == 3 and game.country().total(moored) == 3
  expect Set.of(doors.map(door => door.census.groups[0].household.children)).size == 3
}

// Goes back to the whole country, and then down to the street of a form's household.
fn walk_to_street(edit game: Game, form: Size) {
  for _ in 0..6 { game.zoom_out() }
  for _ in 0..6 {
    game.visit(game.right_part(form) else panic("it's off the trail"))
  }
}

fn knock_for(edit game: Game, form: Size) {
  game.visit(game.right_part(form) else panic("it's the wrong street"))
}

test "a knock delivers the form that it matches, once, and no other" (seed: Int) {
  var game = Game(place.postbag_country(seed), 100)
  form = each(0..3)
  walk_to_street(edit game, form)
  door = game.right_part(form) else panic("it's the wrong street")
  for at in 0..game.parts.size {
    if at != door { game.visit(at) }
  }

  expect game.delivery_days == [none, none, none]
  game.visit(door)
  expect game.delivery_days.count(day => day is not none) == 1 and game.outcome() is :searching
  expect game.delivery_days[form] == 6 + game.parts.size and game.here().level is :street

  delivered = game
  game.visit(door)
  expect game == delivered
}

test "a door and a parish leave a day to spare of 6 and none of 5, and 4 are too few" {
  outlooks: List<(Size, Outlook)> = [(6, :days_to_spare), (5, :none_to_spare), (4, :too_few)]
  (left, outlook) = each(outlooks)
  var game = Game(place.postbag_country(3), 12 + left)
  walk_to_street(edit game, 0)
  knock_for(edit game, 0)
  walk_to_street(edit game, 1)
  for _ in 0..4 { game.zoom_out() }
  game.visit(game.right_part(2) else panic("they share a county"))

  nearest = [1, 2].map(form => {
    game.leads.filter(lead => lead.form == form).map(lead => lead.address.size).max()
  })

  expect nearest[0] == 7 and nearest[1] == 4 and game.days_left() == left
  for _ in 0..4 {
    expect game.outlook() == outlook
    game.zoom_out()
  }
}

test "the best case starts at 7 days in a plain game, and 11 in a postbag" (seed: Int) {
  (country, days) = each((place.plain_country(seed), 7), (place.postbag_country(seed), 11))
  expect Game(country, days + 1).outlook() is :days_to_spare
  expect Game(country, days).outlook() is :none_to_spare
  expect Game(country, days - 1).outlook() is :too_few
}
