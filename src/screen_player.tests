// A player who can only read the screen, and calls nothing of the game's. It follows the clerk's
// rule as README.md gives it, and so shows that the clerk uses nothing that the screen doesn't
// give.
import ./mode { Mode }
import ./player { Player, back, down, tab }
import ./screen { Entry }

// Opens the almanac, and tints the map by the animal whose three figures are all above 1. Returns
// that animal's row.
fn reads_almanac(edit player: Player) -> Size {
  rows = player.types("a").lines().filter(line => line.count("×") == 3)
  at = rows.find_where(row => {
    row.split_text("×")
      .list()[1..]
      .all(figure => figure[..3].to_float() is some(lift) and lift > 1.0)
  }) else panic("no animal goes with all three")

  _ = player.types(down.repeat(at) + "\r")
  at
}

// Types these keys, and reads every row of the ledger, scrolling down and around if it has to.
fn reads_ledger(edit player: Player, keys: Str) -> List<Entry> {
  var ledger = player.sees(keys).ledger(), entries = Map<Text, Entry>()
  count = ledger.headings.cut(' ').0.to_int() else panic("it starts with the number of rows")
  loop {
    for entry in ledger.entries { entries[entry.name] = entry }
    if entries.size == count { return entries.values() }
    ledger = player.sees(down.repeat(7)).ledger()
  }
}

// The rows of the ledger for the form in hand, each with the matches that it would have if its
// traits were mixed at random. The households are `steps` facts before the form's animal.
fn weighs_rows(edit player: Player, steps: Size) -> List<(Entry, F64)> {
  homes = Map.of(reads_ledger(edit player, "F".repeat(steps)), row => (row.name, row.totals[3]))
  reads_ledger(edit player, "f".repeat(steps)).map(row => {
    households = F64(homes[row.name])
    var matches = households
    for total in row.totals { matches *= F64(total) / households }
    (row, matches)
  })
}

// Plays until the game is over, and returns the report.
fn plays_by_the_screen(edit player: Player) -> Text {
  form_count = if player.types("").contains("Tab form") { 3 } else { 1 }
  var steps = List<Size>()
  for _ in 0..form_count {
    steps.push(reads_almanac(edit player) + 1)
    _ = player.types(tab)
  }

  var screen = player.types("")
  while screen.contains(" left") {
    in_hand = [0, 1, 2].find_where(form => screen.contains("[{form + 1}]")) else 0
    var rows = weighs_rows(edit player, steps[in_hand])
    if screen.contains("7 provinces") or screen.contains("7 counties") {
      for other in 1..form_count {
        _ = player.types(tab)
        for at, (_, matches) in weighs_rows(edit player, steps[other]) { rows[at].1 *= matches }
      }

      _ = player.types(tab)
    }

    leads = rows.filter(((row, _)) => row.mark != "✗" and not row.totals[..3].has(0))
    best = leads.max_by(((_, matches)) => matches)
    screen = player.types("")
    if best is some((row, _)) {
      // The status line begins with the name of the selected place or door.
      while not [" {row.name} is ", " {row.name}: "].any(start => screen.contains("\n{start}")) {
        screen = player.types(down)
      }

      screen = player.types("\r")
    } else {
      screen = player.types(back)
    }
  }

  player.sees("").story().prose
}

// Returns the days that the player took, which have to be the clerk's, with one or more to spare.
fn days_by_the_screen(country: u32) -> Int {
  var player = Player(country)
  report = plays_by_the_screen(edit player)
  [taken, allowed, clerks] =
    report.words().filter_map(word => word.to_int()) else panic("it lost: {report}")
  expect report.starts_with("DELIVERED") and taken == clerks and allowed == max(11, taken + 1)
  taken
}

test "someone who only reads the screen delivers the form in just the clerk's days" {
  set_time_limit(120s)
  expect days_by_the_screen(u32(each(100..125))) >= 7
}

// Country 26136 is the hardest of the first 32,000.
test "that's so in the hardest countries too" {
  set_time_limit(120s)
  countries: List<(u32, Int)> = [(2027, 11), (2325, 16), (3415, 18), (23702, 19), (26136, 23)]
  (country, days) = each(countries)
  expect days_by_the_screen(country) == days
}

// Postbag 27297 is the hardest of the first 32,000. In 6 and 102, two households share a parish or
// a ward.
test "someone who only reads the screen delivers a postbag in just the clerk's days" {
  set_time_limit(120s)
  var player = Player(each(0, 1, 2, 3, 4, 5, 6, 7, 55, 102, 221, 27297), mode: :postbag)
  report = plays_by_the_screen(edit player)
  [taken, allowed, clerks] =
    report.replace(".", "").words().filter_map(word => word.to_int()) else panic("{report}")
  expect report.starts_with("ALL THREE DELIVERED") and taken == clerks
  expect allowed == max(24, taken + 1)
}

test "someone who only reads the screen wins on the last day, after asking for the fewest" {
  set_time_limit(120s)
  games: List<(Mode, u32, Int)> = [
    (:plain, 2073, 7),
    (:plain, 2027, 11),
    (:plain, 26136, 23),
    (:postbag, 2024, 16),
    (:postbag, 27297, 33),
  ]

  (mode, number, days) = each(games)
  var player = Player(number, mode: mode, days: 7)
  report = plays_by_the_screen(edit player)
  expect report.contains("DELIVERED") and report.contains("You took {days} of your {days} days.")
}
