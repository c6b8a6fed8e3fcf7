import colors { ColorSupport }
import random
import extra/tui
import ./player { Player }
import ./screen { as_shown }
import ./true_page { expect_true_labels, expect_true_page, is_on }

// The background of the cell at the middle of each part, away from the selected part's label.
fn shades_on(app: App) -> List<tui.Color> {
  rows = draw(app, 120, 60).runs()
  app.chart.centers.map(center => {
    column = (center.x * 120.0).to_int_clamped(0, 119)
    row = (center.y * 60.0).to_int_clamped(0, 59) + 2
    rows[row].flat_map(run => List.filled(run.text.char_count(), run.style.background))[column]
  })
}

test "each part is tinted by its own total of the chosen fact" {
  var app = App(1)
  app.choose_fact(each(:trade(:beekeeper), :home(:houseboat), :animal(:goose)))
  totals = app.game.parts.map(part => part.total(app.tint().query()))
  largest = totals.max() else panic("there are provinces")
  expect shades_on(app) == totals.map(total => shade(total, largest, hue(app.column())).color())
}

// In country 781, the lost household's province has the fewest houseboats, and the next has none.
test "with 256 colors, a province with a few houseboats doesn't look ruled out" {
  var player = Player(781)
  words = player.sees("3k").picture().words
  shown = ["559", "0"].map(total => {
    word = words.first_where(word => word.text == total) else panic("{total} isn't on the map")
    as_shown(word.style, :ansi256).background
  })

  expect shown[0] != shown[1]
}

// The grays of the 16 colors, of the cube of 216, and of the ramp that follows it.
fn is_gray(color: tui.Color) -> Bool {
  match color {
    :rgb(red, green, blue) => max(red, max(green, blue)) - min(red, min(green, blue)) < 24
    :numbered(n) => n is 0 | 7 | 8 | 15 | 16 | 59 | 102 | 145 | 188 | 231..=255
    else => color is :usual | :black | :white
  }
}

const palettes: [ColorSupport; 3] = [:true_color, :ansi256, :ansi16]

test "with any number of colors, only a total of 0 is gray, and no shade hides a part or a label" {
  (palette, tint) = (each(palettes), hue(each(0..=3)))
  around = [sea, beyond].map(color => as_shown(writing_on(color), palette).background)
  for total in 0..=200 {
    shown = as_shown(writing_on(shade(total, 200, tint)), palette)
    expect is_gray(shown.background) == (total == 0)
    expect not around.has(shown.background) and shown.color != shown.background
  }
}

test "each part is labeled with its total, on the smallest map and a large one" {
  var app = App(u32(each(0..20)))
  app.choose_fact(:household)
  (columns, rows) = each((33, 15), (34, 15), (90, 40))
  text = draw(app, columns, rows).text()
  expect app.tinted_totals().all(total => text.contains(total.with_commas()))
}

// These maps had parts in pieces, which left a label adrift, or no room for the parts below.
test "a place that's in pieces has a true map" {
  routes: List<(u32, List<Size>)> = [
    (23, [2, 2, 1, 1, 0]),
    (62, [2, 6, 3, 5, 0]),
    (1942, [2, 0, 3, 0, 0]),
  ]
  (country, route) = each(routes)
  var player = Player(country, each((80, 20), (103, 24)))
  for part in route {
    screen = player.sees(player.keys_to(part) + "\r")
    expect_true_page(player.app, screen)
  }
}

// Labels have the least room here.
test "every label is true in the smallest window" {
  set_time_limit(120s)
  var player = Player(u32(each(0..20)), (80, 20)), rng = random.new(player.app.game_number)
  for _ in 0..5 {
    screen = player.sees(player.keys_to(rng.below(7)) + "\r")
    expect_true_labels(player.app, screen, screen.picture())
  }
}

test "an initial isn't written on a neighbor's shape" {
  var player = Player(107, (80, 20))
  picture = player.sees(player.keys_to(3) + "\r").picture()
  for at, part in player.app.game.parts {
    initial = picture.words.first_where(word => word.text == part.name[..1]) else panic("it's lost")
    expect is_on(player.app, picture, initial, at)
  }
}

// Here the space in "Velvet End" is above a corner of Candle Yard.
test "a name that overhangs another part keeps its own shade" {
  var player = Player(65535, (105, 24))
  screen = player.sees("\r".repeat(5))
  expect_true_page(player.app, screen)
}
