import ./player { Player, back }
import ./true_page { expect_true_page }

test "the numbers on the screen are each part's totals, and add up to the bottom row" {
  var player = Player(each(1, 2, 3))
  _ = player.types("f".repeat(each(0, 4, 6)))
  for _ in 0..6 {
    ledger = player.sees("").ledger()
    var sums: List<Int> = [0, 0, 0, 0]
    for at, part in player.app.game.parts {
      entry = ledger.entries[at]
      expect entry.name == part.name
      expect entry.totals == player.app.columns().map(fact => Int(part.total(fact.query())))
      for column, total in entry.totals { sums[column] += total }
    }

    expect ledger.sum.name == player.app.game.here().name and ledger.sum.totals == sums
    _ = player.goes_right()
  }
}

// Country 51's name has ten letters, and once ran into its total of beekeepers.
test "the longest name and the widest totals fit the smallest ledger" {
  var player = Player(51, (80, 20))
  screen = player.sees("f".repeat(each(0, 6)))
  expect_true_page(player.app, screen)
}

test "a place is crossed out once no lead is left in it, at any depth" {
  var player = Player(1)
  belemark = player.sees(player.keys_to(5) + "\r{back}").ledger().entries[5]
  expect belemark.name == "Belemark" and belemark.mark == "✓"
  hazelholt = player.sees("\r\r{back}").ledger().entries[0]
  expect hazelholt.name == "Hazelholt" and hazelholt.mark == "✗"

  screen = player.sees(back)
  expect screen.ledger().entries.map(entry => copy entry.mark) == ["", "", "", "", "", "✗", ""]
  expect screen.line(0).ends_with(" 9 days left")
  expect_true_page(player.app, screen)
}

test "the way to the lost household keeps its ticks, and so does a wrong door" {
  var player = Player(each(1, 2027))
  for _ in 0..6 { _ = player.goes_right() }
  wrong = player.wrong_part() else panic("the street has other doors")
  var screen = player.sees(player.keys_to(wrong) + "\r")
  for _ in 0..7 {
    expect screen.ledger().entries.any(entry => entry.is_selected and entry.mark == "✓")
    screen = player.sees(back)
  }
}
