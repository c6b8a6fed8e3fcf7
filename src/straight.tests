// How many different places the three households live in, this many zooms down.
fn places_at(country: Place, depth: Size) -> Size {
  Set.of([0, 1, 2].map(form => copy go_straight(country, 7, [Size(form)]).address[..depth])).size
}

const orders: List<List<Size>> = [[0, 1, 2], [0, 2, 1], [1, 0, 2], [1, 2, 0], [2, 0, 1], [2, 1, 0]]

test "going straight to three doors pays once for what they share, in any order" {
  // Each postbag is listed with its households' districts and parishes, and the days.
  postbags: List<(Int, Size, Size, Size)> = [(3, 3, 3, 17), (0, 2, 3, 16), (6, 1, 2, 14)]
  (seed, districts, parishes, days) = each(postbags)
  country = place.postbag_country(seed)
  expect places_at(country, 3) == districts and places_at(country, 4) == parishes

  order = each(orders)
  game = go_straight(country, 24, order)
  expect game.outcome() is :delivered and game.visited.size == days
  expect order.map(form => game.delivery_days[form] else 0).is_sorted()
  expect game.delivery_days[order[0]] == 7 and game.delivery_days[order[2]] == days
}

test "the last day wins a postbag only if it delivers the last form" {
  country = place.postbag_country(3)
  expect go_straight(country, 17, [0, 1, 2]).outcome() is :delivered
  closed = go_straight(country, 12, [2, 0, 1])
  expect closed.outcome() is :count_closed and closed.delivery_days == [12, none, 7]
}
