// Which page is on the screen, and what each key does.
import extra/term_ui as ui
import extra/tui { Event, Frame, Key }
import ./almanac_page
import ./app { App, is_next_undelivered }
import ./briefing_page
import ./game
import ./household { Animal }
import ./place { matches_in }
import ./report_page
import ./search_page
import ./straight

const min_columns = 80
const min_rows = 20

// This runs again after every key, so the state only changes inside the handler.
pub fn show(edit app: App) {
  // Only a key that reaches `press` changes anything.
  claim if press never called { identical(app, old app) }

  // Nothing else can spend a day. The report replays the country, in a game of its own.
  claim never uses game.Game.visit except [press, straight.go_straight]

  if ui.is_pressed(:char('q')) { ui.quit() }
  ui.with_size((columns, rows) => {
    // Keys are ignored while the page can't be seen, so that no day is spent blind.
    if columns < min_columns or rows < min_rows {
      return ui.text(
        "Please make the window at least {min_columns} by {min_rows}, or press q to quit."
      )
    }

    ui.on_event(event => {
      key = key_in(event) else return false
      press(edit app, key)
      true
    })

    ui.canvas((edit frame) => frame.put_frame(0, 0, page(app, columns, rows)))
  })
}

fn key_in(event: Event) -> Key? {
  match event {
    :key(key, :plain) => key
    :key(:char('h'), :ctrl) => Key.backspace  // Some terminals send it this way.
    else => none
  }
}

fn page(app: App, columns: Size, rows: Size) -> Frame {
  match app.page {
    :briefing => briefing_page.draw(app, columns, rows)
    :report => report_page.draw(app, columns, rows)
    :search => search_page.draw(app, columns, rows)
    :almanac(selected) => almanac_page.draw(app, selected, columns, rows)
  }
}

fn press(edit app: App, key: Key) {
  spec before = old app.game
  spec is_visit = old app.page is :search and key is :enter and not before.parts.is_empty()
  spec is_back = old app.page is :search and key is :escape | :backspace
  spec is_new_game = old app.page is :report and key is :char('n')
  spec is_searching = not before.is_won() and before.visited.size < before.days_allowed

  // The almanac, the briefing, the tints, Tab and every other key leave the search as it was.
  claim if not is_visit and not is_back and not is_new_game { app.game == before }

  // No key changes the country or the days allowed, until the next game.
  claim if not is_new_game {
    app.game.trail[0] == before.trail[0] and app.game.days_allowed == before.days_allowed
  }

  // Going back is free, and goes up one level.
  claim if is_back {
    app.game.visited == before.visited and app.game.delivery_days == before.delivery_days
  }

  claim if is_back and is_searching and not before.address.is_empty() {
    app.game.address == before.address[..before.address.size - 1]
  }

  // Enter takes a day for the selected place or door, unless that has been paid for already. It
  // delivers a form at the door that matches it, once, and nowhere else.
  spec there = before.address + [old app.selected]
  claim if is_visit and is_searching {
    app.game.visited
      == if before.visited.has(there) { before.visited } else { before.visited + [there] }
  }

  claim if is_visit and is_searching {
    target = before.parts[old app.selected]
    app.game.address == if target.level is :door { before.address } else { there }
  }

  claim if is_visit and is_searching {
    target = before.parts[old app.selected]
    every form, day in before.delivery_days {
      if day is none
          and target.level is :door
          and matches_in(target, before.trail[0].forms[form]) > 0 {
        app.game.delivery_days[form] == app.game.visited.size
      } else {
        app.game.delivery_days[form] == day
      }
    }
  }

  // Tab takes the next undelivered form, and so does delivering the one in hand. Nothing else
  // changes it.
  spec held = old app.in_hand
  spec is_tab = key is :tab and old app.page is :search | :almanac(_)
  claim if not is_new_game and not app.game.is_won() {
    if is_tab or app.game.is_delivered(held) {
      is_next_undelivered(app.game, held, app.in_hand)
    } else {
      app.in_hand == held
    }
  }

  claim if is_tab {
    app.selected == old app.selected and app.page == old app.page
  }

  claim if not is_searching and not is_new_game { app.game == before }

  // The report appears as soon as the search is over, and never sooner, since it has the address.
  claim if (old app.page is :report) == not is_searching {
    (app.page is :report) == (app.game.is_won() or app.game.visited.size == app.game.days_allowed)
  }

  claim if is_new_game {
    app.game.visited.is_empty() and app.page is :briefing and app.mode == old app.mode
  }

  // The next game has the next number, and no key changes the days that were chosen.
  claim app.game_number == if is_new_game { old app.game_number +% 1 } else { old app.game_number }
  claim app.chosen_days == old app.chosen_days

  match app.page {
    :briefing => press_in_briefing(edit app, usual_key(key))
    :report => if key is :char('n') { app.next_game() }
    :search => press_in_search(edit app, usual_key(key))
    :almanac(selected) => press_in_almanac(edit app, selected, usual_key(key))
  }
}

// Some keys stand for others on every page.
fn usual_key(key: Key) -> Key {
  match key {
    :char('h') => :left
    :char('j') => :down
    :char('k') => :up
    :char('l') => :right
    :backspace => :escape
    else => key
  }
}

fn press_in_briefing(edit app: App, key: Key) {
  match key {
    :enter | :escape | :char('?') => app.page = :search
    :char('a') => app.page = :almanac(Animal.all[0])
    else => {}
  }
}

fn press_in_search(edit app: App, key: Key) {
  match key {
    :up => app.move_selection(-1)
    :down => app.move_selection(1)
    :left => app.move_column(-1)
    :right => app.move_column(1)
    :char(digit) if digit is '1'..='4' => app.choose_column(Int(digit) - Int('1'))
    :char('f') => app.step_spare_fact(1)
    :char('F') => app.step_spare_fact(-1)
    :tab => app.take_next_form()
    :enter => app.visit_selected()
    :escape => app.zoom_out()
    :char('?') => app.page = :briefing
    :char('a') => app.page = :almanac(Animal.all[0])
    else => {}
  }
}

fn press_in_almanac(edit app: App, selected: Animal, key: Key) {
  match key {
    :up => app.page = :almanac(next_animal(selected, -1))
    :down => app.page = :almanac(next_animal(selected, 1))
    :tab => app.take_next_form()
    :enter => {
      app.choose_fact(:animal(selected))
      app.page = :search
    }
    :escape | :char('a') => app.page = :search
    else => {}
  }
}

fn next_animal(animal: Animal, step: Int) -> Animal {
  Animal.all[(Int(animal) + step).floor_mod(Animal.all.size)]
}
