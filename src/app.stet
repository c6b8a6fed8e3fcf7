// The state of the interface, and what the player can do to it. It knows nothing about drawing.
import ./census { tally }
import ./chart { Chart }
import ./deadline
import ./game { Address, Game, fewest_days, is_playable }
import ./household { Animal, Fact, all_facts, usual_form }
import ./place { Place }

// The ledger has a column for each of the form's facts, and a spare one for any other.
pub type Column = Int where 0 <= it <= 3

pub const spare_column: Column = 3

const spare_facts: List<Fact> =
  [Fact.household] + all_facts.filter(fact => not usual_form.facts().has(fact))

// The almanac holds the animal that's highlighted.
pub type Page = briefing | search | almanac(Animal) | report

pub type App {
  pub page: Page = :briefing,
  pub readonly country_number: u32,
  pub readonly game: Game,
  pub readonly clerks_days: Size,
  // The shapes of the parts. On a street, it's still the ward's.
  pub readonly chart: Chart,
  // The position of the highlighted part.
  pub readonly selected: Size = 0,
  // The name of the part that was highlighted in each place when the player last went back from it.
  last_selected: Map<Address, Text> = Map(),
  // The column that tints the map.
  pub column: Column = 0,
  pub readonly spare_fact: Fact = :household,
}
  // Every game that's played meets the conditions under which `game.go_straight` wins.
  claim is_playable(@game.trail[0]) and @game.days_allowed >= fewest_days
  claim tally(@game.trail[0].census.groups, usual_form.kin()) == 3

  // Enter always has a place or a door to act on, unless nobody lives here.
  claim @selected < @game.parts.size or (@game.parts.is_empty() and @selected == 0)

pub fn App.new(country_number: u32) -> App {
  claim result.game.visited.is_empty() and result.game.days_allowed > result.clerks_days
  claim result.page is :briefing and not result.game.is_won()

  // The clerk has delivered the form in this very country, and the days follow from that search.
  spec trial = deadline.clerks_game(result.game.trail[0])
  claim trial.is_won() and result.clerks_days == trial.visited.size
  claim result.game.days_allowed == max(11, trial.visited.size + 1)

  country = place.country(country_number)
  clerks_days = deadline.clerks_days(country)
  game = Game(country, deadline.days_to_allow(country, clerks_days))
  App { country_number, chart: chart_of(game), game, clerks_days }
}

// A place's shape follows from its address, so it's the same on every visit.
fn chart_of(game: Game) -> Chart {
  var shapes = chart.of_country(game.country().seed)
  for depth, part in game.address {
    inner = game.trail[depth + 1]
    if inner.level is not :street { shapes = shapes.zoom(part, inner.seed) }
  }

  shapes
}

pub fn App.columns(self) -> List<Fact> { usual_form.facts()[..] + [@spare_fact] }

pub fn App.tint(self) -> Fact { @columns()[@column] }

pub fn App.tinted_totals(self) -> List<Size> {
  query = @tint().query()
  @game.parts.map(part => part.total(query))
}

// This is none only in a place where nobody lives.
pub fn App.selected_part(self) -> read Place? { @game.parts.get(@selected) }

// What goes before the name of a part that's been paid for.
pub fn App.mark(self, part: Size) -> Str {
  if @game.is_exhausted(part, 0) { "✗" } else if @game.has_visited(part) { "✓" } else { "" }
}

pub fn App.move_selection(edit self, step: Int) {
  if not @game.parts.is_empty() { @selected = (@selected + step).floor_mod(@game.parts.size) }
}

pub fn App.move_column(edit self, step: Int) {
  @column = (@column + step).floor_mod(spare_column + 1)
}

// Tints the map by a fact, which takes over the spare column unless it's on the form.
pub fn App.choose_fact(edit self, fact: Fact) {
  if usual_form.facts().find(fact) is some(column) {
    @column = column
  } else {
    (@column, @spare_fact) = (spare_column, fact)
  }
}

pub fn App.step_spare_fact(edit self, step: Int) {
  at = spare_facts.find(@spare_fact) else panic("the spare column has a spare fact")
  @choose_fact(spare_facts[(at + step).floor_mod(spare_facts.size)])
}

pub fn App.visit_selected(edit self) {
  if @selected_part() is none { return }
  depth = @game.address.size
  @game.visit(@selected)
  if @game.address.size > depth {
    (@selected, @chart) = (row_last_had(@game, @last_selected), chart_of(@game))
  }

  if @game.outcome() is not :searching { @page = :report }
}

// It's the first row in a place that's new.
fn row_last_had(game: Game, last_selected: Map<Address, Text>) -> Size {
  name = last_selected.get(game.address) else return 0
  game.parts.find_where(part => part.name == name) else panic("a place is the same on every visit")
}

// Goes back up a level, and selects the place that was left.
pub fn App.zoom_out(edit self) {
  left = @game.address.last() else return
  if @game.outcome() is not :searching { return }
  if @selected_part() is some(part) { @last_selected[@game.address] = part.name }
  @game.zoom_out()
  (@selected, @chart) = (left, chart_of(@game))
}

// After the last country comes the first.
pub fn App.next_country(edit self) { self = App(@country_number +% 1) }
