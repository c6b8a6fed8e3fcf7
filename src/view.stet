// Which page is on the screen, and what each key does.
import extra/term_ui as ui
import extra/tui { Frame, Key }
import ./app { App }
import ./search_page

const min_columns = 80
const min_rows = 20

// This runs again after every key, so the state only changes inside the handler.
pub fn show(edit app: App) {
  if ui.is_pressed(:char('q')) { ui.quit() }
  ui.with_size((columns, rows) => {
    // Keys are ignored while the page can't be seen, so that no day is spent blind.
    if columns < min_columns or rows < min_rows {
      return ui.text(
        "Please make the window at least {min_columns} by {min_rows}, or press q to quit."
      )
    }

    ui.on_event(event => {
      :key(key, :plain) = event else return false
      press(edit app, key)
      true
    })

    ui.canvas((edit frame) => frame.put_frame(0, 0, page(app, columns, rows)))
  })
}

fn page(app: App, columns: Size, rows: Size) -> Frame { search_page.draw(app, columns, rows) }

fn press(edit app: App, key: Key) {
  match key {
    :up | :char('k') => app.move_selection(-1)
    :down | :char('j') => app.move_selection(1)
    :left | :char('h') => app.move_column(-1)
    :right | :char('l') => app.move_column(1)
    :char(digit) if digit is '1'..='4' => app.column = Int(digit) - Int('1')
    :char('f') => app.step_spare_fact(1)
    :char('F') => app.step_spare_fact(-1)
    :enter => app.visit_selected()
    :escape | :backspace => app.zoom_out()
    else => {}
  }
}
