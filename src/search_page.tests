// The whole page, and its status line. The map, the ledger and the days have tests of their own.
import random
import ./nation
import ./player { Player, back, tab }
import ./true_page { expect_true_page, status_is_in }

// The smallest, the usual, the first with bars, one between the ledger's limits, and a large one.
const windows: List<(Int, Int)> = [(80, 20), (80, 24), (81, 22), (125, 31), (200, 60)]

// Enter is here several times so that games get deep.
const some_keys = ["\r", "\r", "\r", "\r", "j", "k", "h", "l", "\x7f", "f", "F", "2", "aj\r"]

test "the page is true on and off the trail, down to the doors, in any window" {
  set_time_limit(120s)
  right_turns = each(0, 1, 3, 5, 6)
  window = each(windows)
  var player = Player(u32(window.0 + window.1 + 1_000 * right_turns), window)
  player.tours(right_turns, (app, screen) => expect_true_page(app, screen))
  expect player.app.game.visited.size >= 9 and player.app.game.here().level is :street
}

test "the page is true after any keys" (country: u32, choices: [u8], size: (u8, u8)) {
  set_time_limit(120s)
  var player = Player(country, (80 + size.0 % 70, 20 + size.1 % 20))
  for choice in choices.first_items(20) {
    screen = player.sees(some_keys[choice % some_keys.size])
    if player.app.page is :search { expect_true_page(player.app, screen) }
  }
}

// Most moves are toward one of the three doors, so that forms are delivered in every order.
test "a postbag's page is true with any form in hand, all the way to the end" {
  set_time_limit(120s)
  number = each(0..10)
  var player = Player(u32(number), windows[number % 4], :postbag), rng = random.new(number)
  var order: List<Size> = [0, 1, 2]
  rng.shuffle(edit order)
  while player.app.page is :search {
    game = copy player.app.game
    form = order.first_where(form => not game.is_delivered(form)) else panic("it's not won")
    part = if rng.chance(0.2) { rng.below(game.parts.size) } else { game.right_part(form) }
    move = if part is some(row) { player.keys_to(row) + "\r" } else { "{back}" }
    screen = player.sees(move + tab.repeat(rng.below(3)) + "f".repeat(rng.below(3)))
    if player.app.page is :search { expect_true_page(player.app, screen) }
  }
}

test "a delivery's status line is as green as its form's tick, and no other door's is" {
  var player = Player(2024, (80, 20), :postbag)
  _ = player.delivers(0)
  delivery = player.sees("")
  tick = delivery.words(1, 0, 80).first_where(word => word.text == "✓1") else panic("it has none")
  expect delivery.line(18).starts_with("Form 1 was delivered to No. 14, ")
  expect status_is_in(delivery, tick.style.color) and tick.style.color != paper.color()

  untried = player.sees("k")
  expect untried.line(18).starts_with("No. 13: knocking ") and status_is_in(untried, paper.color())
  wrong = player.sees("\r")
  expect wrong.line(18).starts_with("No. 13 has ") and status_is_in(wrong, paper.color())
  expect status_is_in(player.sees("j"), tick.style.color)
}

test "no form is longer than the room that the top line keeps for it" (seed: Int) {
  var rng = random.new(seed)
  for form in nation.invent_postbag(edit rng) {
    var frame = layout.blank(80, 1)
    draw_form(edit frame, form)
    expect frame.text().trim().size <= longest_form_columns
  }
}
