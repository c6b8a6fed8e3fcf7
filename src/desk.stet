// A search as a player has it: the forms, the ledger, the almanac, and the moves. The game is
// private, so whoever is lent a desk can't see a census, a total of two facts together, or a place
// that they haven't paid for. A desk can't be copied either, so no move can be tried out for free.
import ./almanac
import ./census { tally }
import ./game { Game }
import ./household { Fact, Form }
import ./place { Level, level_below }

pub unique type Desk { game: Game }

// Only claims can call this.
pub spec fn game_at(desk: Desk) -> Game { desk.game }

// package.stet says who may call these two, so that the clerk can't.
pub fn Desk.new(take game: Game) -> Desk { Desk { game } }

pub fn Desk.into_game(take self) -> Game { @game }

pub fn Desk.is_searching(self) -> Bool { @game.outcome() is :searching }

pub fn Desk.forms(self) -> [Form] { @game.forms() }

pub fn Desk.is_delivered(self, form: Size) -> Bool { @game.is_delivered(form) }

pub fn Desk.can_zoom_out(self) -> Bool { not @game.address.is_empty() }

// What kind of parts are on the map.
pub fn Desk.part_level(self) -> Level { level_below(@game.here().level) }

pub fn Desk.part_count(self) -> Size { @game.parts.size }

pub fn Desk.total(self, part: Size, fact: Fact) -> Size {
  require part < @part_count()
  claim result == tally(@game.parts[part].census.groups, fact.query())

  @game.parts[part].total(fact.query())
}

pub fn Desk.almanac(self, form: Form) -> List<almanac.Entry> {
  almanac.entries(@game.country().census, form)
}

pub fn Desk.visit(edit self, part: Size) {
  require part < @part_count()

  @game.visit(part)
}

pub fn Desk.zoom_out(edit self) { @game.zoom_out() }
