fn right(game: Game) -> Size { game.right_part() else panic("it's off the trail") }

fn wrong(game: Game) -> Size { (right(game) + 1) % game.parts.size }

// Returns a game that has gone straight to the lost household's street.
fn on_the_street(seed: Int, days: Size) -> Game {
  var game = Game(place.country(seed), days)
  for _ in 0..6 { game.visit(right(game)) }
  game
}

test "a zoom costs a day, and going back or going in again is free" {
  var game = Game(place.country(1), 10)
  province = game.parts[2]
  game.visit(2)
  expect game.here() == province and game.days_left() == 9
  game.zoom_out()
  game.zoom_out()
  expect game.here() == game.country() and game.has_visited(2) and not game.has_visited(3)
  game.visit(2)
  expect game.here() == province and game.days_left() == 9
  game.visit(2)
  expect game.days_left() == 8
}

test "the right door wins, even on the last day" (seed: Int) {
  var game = on_the_street(seed, 7)
  expect game.here().level is :street and game.outcome() is :searching
  game.visit(right(game))
  expect game.outcome() is :delivered and game.days_left() == 0
}

test "a wrong door costs a day, once" (seed: Int) {
  var game = on_the_street(seed, 10)
  game.visit(wrong(game))
  game.visit(wrong(game))
  expect game.outcome() is :searching and game.days_left() == 3 and game.here().level is :street
}

test "nothing can be done after the count closes, or after the delivery" {
  var game = on_the_street(1, 7)
  game.visit(each(wrong(game), right(game)))
  ended = game
  game.visit(right(game))
  game.visit(wrong(game))
  game.zoom_out()
  expect game == ended and game.outcome() is not :searching
}

type Turn = Size where it < 3
type Step = into(Turn) | out

test "a place is the same whatever was explored before it" (seed: Int, steps: [Step]) {
  var wanderer = Game(place.country(seed), 1_000)
  for step in steps.first_items(40) {
    match step {
      :into(turn) => if turn < wanderer.parts.size { wanderer.visit(turn) }
      :out => wanderer.zoom_out()
    }
  }

  var direct = Game(place.country(seed), 1_000)
  for part in wanderer.address { direct.visit(part) }
  expect direct.trail == wanderer.trail and direct.parts == wanderer.parts
}

test "the two other beekeepers on houseboats live on the lost household's street" (seed: Int) {
  game = on_the_street(seed, 7)
  moored = Query { trade: :beekeeper, home: :houseboat }
  doors = game.parts.filter(door => door.total(moored) == 1)
  expect doors.size == 3 and game.country().total(moored) == 3
  expect Set.of(doors.map(door => door.census.groups[0].household.children)).size == 3
}
