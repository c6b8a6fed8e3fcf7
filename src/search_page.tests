// The player decides by this page, so these tests read all of it and compare it with the game.
import ./household { Fact, form_facts }
import ./place { Place }
import ./player { Player }
import ./screen { Ledger, Screen }

// The smallest, the usual, the first with bars, one between the ledger's limits, and a large one.
const windows: List<(Int, Int)> = [(80, 20), (80, 24), (81, 22), (125, 31), (200, 60)]

test "the page is true on and off the trail, down to the doors, in any window" {
  set_time_limit(120s)
  right_turns = each(0, 1, 3, 5, 6)
  window = each(windows)
  var player = Player(u32(window.0 + window.1 + 1_000 * right_turns), window)
  player.tours(right_turns, (app, screen) => expect_true_page(app, screen))
  expect player.app.game.visited.size >= 9 and player.app.game.here().level is :street
}

fn expect_true_page(app: App, screen: Screen) {
  ledger = screen.ledger()
  expect_true_ledger(app, ledger)

  // There are bars whenever each part can have two rows.
  if 2 * app.game.parts.size <= screen.cells.size - 8 { expect_true_bars(ledger) }
}

fn facts_of(app: App) -> List<Fact> { form_facts[..] + [app.spare_fact] }

fn totals_of(place: Place, facts: [Fact]) -> List<Int> {
  facts.map(fact => Int(place.total(fact.query())))
}

fn was_visited(app: App, part: Size) -> Bool { app.game.visited.has(app.game.address + [part]) }

fn expect_true_ledger(app: App, ledger: Ledger) {
  (parts, facts) = (app.game.parts, facts_of(app))
  kinds = ["provinces", "counties", "districts", "parishes", "wards", "streets", "doors"]
  headings = "bees 3 kids boats {app.spare_fact.heading()}"
  expect ledger.headings == "{parts.size} {kinds[app.game.address.size]} {headings}"
  expect ledger.tinted_heading == facts[app.column].heading()
  expect ledger.sum.name == app.game.here().name
  expect ledger.sum.totals == totals_of(app.game.here(), facts)

  // The rows are a stretch of the parts that has the selected one, and it says if there are more.
  first = parts.find_where(part => part.name == ledger.entries[0].name) else panic("it's no part")
  expect first <= app.selected < first + ledger.entries.size
  expect ledger.entries.size >= min(parts.size, 12)
  expect ledger.has_more_above == (first > 0)
  expect ledger.has_more_below == (first + ledger.entries.size < parts.size)
  for row, entry in ledger.entries {
    at = first + row
    expect entry.name == parts[at].name and entry.totals == totals_of(parts[at], facts)
    expect entry.is_selected == (at == app.selected) and entry.is_ticked == was_visited(app, at)
  }

  if ledger.entries.size == parts.size {
    for column, sum in ledger.sum.totals {
      expect ledger.entries.sum(entry => entry.totals[column]) == sum
    }
  }
}

// A bar is as long beside the column's longest as its total is beside the largest, rounded up.
fn expect_true_bars(ledger: Ledger) {
  for column in 0..4 {
    largest = ledger.entries.max_by(entry => entry.totals[column]) else panic("it has no rows")
    (most, longest) = (largest.totals[column], largest.bars[column])
    expect if most == 0 { longest == 0 } else { longest >= 6 }
    for entry in ledger.entries {
      expect entry.bars[column] == (entry.totals[column] * longest).ceil_div(max(most, 1))
    }
  }
}
