// A player for the tests, who types keys into the real view. A Session runs it with no terminal.
import random
import extra/term_ui as ui
import extra/tui { Frame }
import ./app { App }
import ./deadline { ChosenDays }
import ./mode { Mode }
import ./screen { Screen }
import ./view

pub const up = "\x1b[A"
pub const down = "\x1b[B"
pub const right = "\x1b[C"
pub const back = "\x7f"
pub const tab = "\t"

pub data Player { app: App, session: ui.Session }

// Returns a player who is past the briefing.
pub fn Player.new(
  game_number: u32 = 1,
  size: (Int, Int) = (80, 24),
  mode: Mode = :plain,
  days: ChosenDays? = none,
) -> Player {
  var app = App(game_number, mode, days)
  app.page = :search
  Player { app, session: ui.Session.new(size) }
}

fn Player.frame_after(edit self, keys: Str) -> Frame {
  @session.send_keys(keys, uses_alt: false)
  @session.render((edit provider) => with ui.View = edit provider { view.show(edit @app) })
}

// Types these keys, and returns the text on the screen afterward.
pub fn Player.types(edit self, keys: Str) -> Text { @frame_after(keys).text() }

// The same, with the screen's colors.
pub fn Player.sees(edit self, keys: Str) -> Screen { Screen(@frame_after(keys)) }

// The keys that move the selection to this part.
pub fn Player.keys_to(self, part: Size) -> Text {
  down.repeat((part - @app.selected).floor_mod(@app.game.parts.size))
}

// Presses Enter on each of these rows in turn, counting from 1, and returns the last screen.
pub fn Player.takes_rows(edit self, rows: [Size]) -> Screen {
  for row in rows { _ = @types(@keys_to(row - 1) + "\r") }
  @sees("")
}

// Selects the part that a form's household is in, and goes there.
pub fn Player.goes_right(edit self, form: Size = 0) -> Text {
  part = @app.game.right_part(form) else panic("it's off the trail")
  @types(@keys_to(part) + "\r")
}

// Goes back as far as it has to, and then straight to a form's door, without taking it in hand.
pub fn Player.delivers(edit self, form: Size) -> Text {
  while @app.game.right_part(form) is none { _ = @types(back) }
  while @app.game.address.size < 6 { _ = @goes_right(form) }
  @goes_right(form)
}

// The first part on the map that hasn't been tried, and has no lost household.
pub fn Player.wrong_part(self) -> Size? {
  game = @app.game
  List.filled_by(game.parts.size, at => Size(at)).first_where(at => {
    not game.has_visited(at) and every form in 0..game.forms().size { game.right_part(form) != at }
  })
}

// Spends days on wrong parts, going back wherever there's none to try, until `left` remain.
pub fn Player.wastes_days_until(edit self, left: Size) {
  while @app.game.days_left() > left {
    _ = @types(if @wrong_part() is some(part) { @keys_to(part) + "\r" } else { "{back}" })
  }
}

// Goes down to a street, changing the facts and the tint on the way, and calls `look` with each
// screen. It takes the right turn `right_turns` times and then any turn. It makes two detours and
// knocks on two wrong doors, which leaves a day.
pub fn Player.tours(edit self, right_turns: Size, look: fn(App, Screen)) {
  var rng = random.new(@app.game_number)
  detours = [rng.below(3), 3 + rng.below(3)]
  for depth in 0..8 {
    right_part = @app.game.right_part(0)
    var others = List.filled_by(@app.game.parts.size, at => at).filter(at => at != right_part)
    rng.shuffle(edit others)
    if detours.has(depth) { _ = @types("{@keys_to(others[1])}\r{back}") }

    part = if depth < right_turns { right_part else panic("it's off the trail") } else { others[0] }
    screen = @sees("f".repeat(rng.below(8)) + right.repeat(rng.below(4)) + @keys_to(part))
    look(@app, screen)
    next = @sees("\r")
    look(@app, next)
  }
}
