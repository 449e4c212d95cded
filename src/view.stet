// Which screen is shown, and what each key does.
import extra/term_ui as ui
import extra/tui { Frame, Key }
import ./app { App }
import ./board
import ./cafe { Supply }
import ./paint { page_columns, page_rows }

// This runs again after every key or timer, so the state only changes inside a handler.
pub fn show(edit app: App) {
  ui.intercept_keys(event => {
    // Keys such as Ctrl-C and Ctrl-Z are left to the library.
    :key(key, :plain) = event else return false
    app.warning.clear()
    plan_key(edit app, key)
    true
  })

  ui.canvas((edit frame) => draw(edit frame, app))
}

fn draw(edit frame: Frame, app: App) {
  if frame.columns < page_columns or frame.rows < page_rows {
    frame.put(0, 0, "The cats need more room:", tui.Style {})
    frame.put(0, 1, "{page_columns} columns by {page_rows} rows.", tui.Style {})
    return
  }

  var page = paint.blank((page_columns, page_rows))
  board.draw(edit page, app)
  frame.put_frame(0, 0, paint.blank((frame.columns, frame.rows)))
  frame.put_frame((frame.columns - page_columns) / 2, (frame.rows - page_rows) / 2, page)
}

fn plan_key(edit app: App, key: Key) {
  match key {
    :up | :char('k') => app.move_cursor(-1, 0)
    :down | :char('j') => app.move_cursor(1, 0)
    :left | :char('h') => app.move_cursor(0, -1)
    :right | :char('l') => app.move_cursor(0, 1)
    :char(digit) if digit is '1'..='9' => app.toggle_guest(Int(digit) - Int('1'))
    :char('x') | :backspace | :delete => app.clear_cell()
    :char('X') => app.clear_table()
    :char('q') => ui.quit()
    else => for supply in Supply.all {
      if key == :char(board.key_for(supply)) { app.toggle_supply(supply) }
    }
  }
}
