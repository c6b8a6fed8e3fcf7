// The state of the interface, and what the player can do to it. It knows nothing about drawing.
import ./address { Address }
import ./chart { Chart }
import ./deadline { ChosenDays }
import ./game { Game }
import ./household { Animal, Fact, Form, all_facts, usual_form }
import ./mode { Mode }
import ./place { Place, is_playable, is_whole_country, matches_in }
import ./straight { can_be_won }

// The ledger has a column for each of the form's facts, and a spare one for any other.
pub type Column = Int where 0 <= it <= 3

pub const spare_column: Column = 3

// How the player has set up the ledger for one form. `column` tints the map.
data Setup { column: Column = 0, spare_fact: Fact = :household }

// The almanac holds the animal that's highlighted.
pub type Page = briefing | search | almanac(Animal) | report

pub type App {
  pub page: Page = :briefing,
  pub readonly mode: Mode,
  pub readonly game_number: u32,
  // What the player asked for, which is kept for the next game even if this one has to allow more.
  pub readonly chosen_days: ChosenDays?,
  pub readonly game: Game,
  pub readonly clerks_days: Size,
  // The shapes of the parts. On a street, it's still the ward's.
  pub readonly chart: Chart,
  // The position of the highlighted part.
  pub readonly selected: Size = 0,
  // The name of the part that was highlighted in each place when the player last went back from it.
  last_selected: Map<Address, Text> = Map(),
  // The position of the form that the map and the almanac are about.
  pub readonly in_hand: Size = 0,
  // There's one for each form.
  setups: List<Setup>,
}
  // Every game that's played meets the conditions under which `straight.go_straight` wins.
  claim is_playable(@game.trail[0]) and can_be_won(@game.trail[0], @game.days_allowed)
  claim is_whole_country(@game.trail[0])

  // Nobody has fewer days than the clerk needs, and a choice of at least that many is met exactly.
  claim @game.days_allowed >= @clerks_days
  claim if @chosen_days is some(days) { @game.days_allowed == max(days, @clerks_days) }

  // The form in hand is one that's still to be delivered, if any is.
  claim @in_hand < @game.delivery_days.size
  claim @game.is_won() or not @game.is_delivered(@in_hand)

  // Enter always has a place or a door to act on, unless nobody lives here.
  claim @selected < @game.parts.size or (@game.parts.is_empty() and @selected == 0)

pub fn App.new(game_number: u32, mode: Mode = :plain, chosen_days: ChosenDays? = none) -> App {
  claim result.game.visited.is_empty() and result.game.days_allowed >= result.clerks_days
  claim result.page is :briefing and result.game.delivery_days.all(day => day is none)
  claim result.mode == mode and result.in_hand == 0 and result.game.trail[0].forms[0] == usual_form
  claim result.game.trail[0].forms.size == if mode is :plain { 1 } else { 3 }

  // The country follows from the number and the mode, whatever days were chosen.
  claim result.game_number == game_number and result.chosen_days == chosen_days
  claim result.game.trail[0]
    == if mode is :plain {
      place.plain_country(game_number)
    } else {
      place.postbag_country(game_number)
    }

  // The clerk has delivered every form in this very country, and the days follow from that search.
  spec trial = deadline.clerks_game(result.game.trail[0])
  claim trial.is_won() and result.clerks_days == trial.visited.size
  claim result.game.days_allowed
    == if chosen_days is some(days) {
      max(days, trial.visited.size)
    } else {
      max(if mode is :plain { 11 } else { 24 }, trial.visited.size + 1)
    }

  country = match mode {
    :plain => place.plain_country(game_number)
    :postbag => place.postbag_country(game_number)
  }

  clerks_days = deadline.clerks_days(country)
  game = Game(country, deadline.days_to_allow(mode, clerks_days, chosen_days))
  setups = List.filled(country.forms.size, Setup {})
  App { mode, game_number, chosen_days, chart: chart_of(game), game, clerks_days, setups }
}

// A place's shape follows from its address, so it's the same on every visit.
fn chart_of(game: Game) -> Chart {
  var shapes = chart.of_country(game.country().seed)
  for depth, part in game.address {
    inner = game.trail[depth + 1]
    if inner.level is not :street { shapes = shapes.zoom(part, inner.seed) }
  }

  shapes
}

pub fn App.form(self) -> Form { @game.forms()[@in_hand] }

pub fn App.column(self) -> Column { @setups[@in_hand].column }

pub fn App.spare_fact(self) -> Fact { @setups[@in_hand].spare_fact }

pub fn App.columns(self) -> List<Fact> { @form().facts()[..] + [@spare_fact()] }

pub fn App.tint(self) -> Fact { @columns()[@column()] }

pub fn App.tinted_totals(self) -> List<Size> {
  query = @tint().query()
  @game.parts.map(part => part.total(query))
}

// This is none only in a place where nobody lives.
pub fn App.selected_part(self) -> read Place? { @game.parts.get(@selected) }

// What goes before the name of a part that's been paid for.
pub fn App.mark(self, part: Size) -> Str {
  require part < @game.parts.size

  // A cross never marks the place where the household of the form in hand lives.
  claim if not @game.is_won()
      and matches_in(@game.parts[part], @game.trail[0].forms[@in_hand]) > 0 {
    result != "✗"
  }

  if @game.is_exhausted(part, @in_hand) { "✗" } else if @game.has_visited(part) { "✓" } else { "" }
}

pub fn App.move_selection(edit self, step: Int) {
  if not @game.parts.is_empty() { @selected = (@selected + step).floor_mod(@game.parts.size) }
}

pub fn App.choose_column(edit self, column: Column) { @setups[@in_hand].column = column }

pub fn App.move_column(edit self, step: Int) {
  @choose_column((@column() + step).floor_mod(spare_column + 1))
}

// Tints the map by a fact, which takes over the spare column unless it's on the form.
pub fn App.choose_fact(edit self, fact: Fact) {
  if @form().facts().find(fact) is some(column) {
    @choose_column(column)
  } else {
    @setups[@in_hand] = Setup { column: spare_column, spare_fact: fact }
  }
}

pub fn App.step_spare_fact(edit self, step: Int) {
  spare_facts = [Fact.household] + all_facts.filter(fact => not @form().facts().has(fact))
  at = spare_facts.find(@spare_fact()) else panic("the spare column has a spare fact")
  @choose_fact(spare_facts[(at + step).floor_mod(spare_facts.size)])
}

pub fn App.take_next_form(edit self) { @in_hand = next_undelivered(@game, @in_hand) }

// Counting on from `held`, and wrapping around, `next` is the first form that isn't delivered.
pub spec fn is_next_undelivered(game: Game, held: Int, next: Int) -> Bool {
  every form, day in game.delivery_days {
    is_passed = if held < next { held < form < next } else { form > held or form < next }
    if form == next { day is none } else { not is_passed or day is not none }
  }
}

// If no other form is left, it's the same one.
fn next_undelivered(game: Game, form: Size) -> Size {
  require form < game.delivery_days.size
  claim result < game.delivery_days.size
    and (game.is_won() or is_next_undelivered(game, form, result))

  for later in form + 1..game.delivery_days.size {
    if not game.is_delivered(later) { return later }
  }

  game.delivery_days.find_where(day => day is none) else form
}

pub fn App.visit_selected(edit self) {
  if @selected_part() is none { return }
  depth = @game.address.size
  @game.visit(@selected)
  if @game.address.size > depth {
    (@selected, @chart) = (row_last_had(@game, @last_selected), chart_of(@game))
  }

  if @game.is_delivered(@in_hand) { @in_hand = next_undelivered(@game, @in_hand) }
  if @game.outcome() is not :searching { @page = :report }
}

// It's the first row in a place that's new.
fn row_last_had(game: Game, last_selected: Map<Address, Text>) -> Size {
  name = last_selected.get(game.address) else return 0
  game.parts.find_where(part => part.name == name) else panic("a place is the same on every visit")
}

// Goes back up a level, and selects the place that was left.
pub fn App.zoom_out(edit self) {
  left = @game.address.last() else return
  if @game.outcome() is not :searching { return }
  if @selected_part() is some(part) { @last_selected[@game.address] = part.name }
  @game.zoom_out()
  (@selected, @chart) = (left, chart_of(@game))
}

// After the last number comes the first.
pub fn App.next_game(edit self) { self = App(@game_number +% 1, @mode, @chosen_days) }
