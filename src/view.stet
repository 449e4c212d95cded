// Which screen is shown, and what each key does.
import extra/term_ui as ui
import extra/tui { Frame, Key, Mods }
import ./app { App, Message }
import ./board
import ./cafe { Cell, Supply, hour_count, spot_count }
import ./day { Plan }
import ./game { Game }
import ./guests { Guest, Request }
import ./messages
import ./notebook_page
import ./outcome { Outcome }
import ./pages
import ./paint { page_columns, page_rows }
import ./words

part proofs/keys, proofs/view

const eventful_turn = 900ms
const quiet_turn = 200ms

// This runs again after every key or timer, so the state only changes inside a handler.
pub fn show(edit app: App) {
  ui.with_size((columns, rows) => {
    if columns >= page_columns and rows >= page_rows { play(edit app) } else { ask_for_room() }
  })
}

// The game waits behind this, with no keys and no timers.
fn ask_for_room() {
  text = words.need_room_text(page_columns, page_rows)
  ui.canvas((edit frame) => {
    for row, line in tui.wrap([tui.Run { text }], frame.columns) { frame.put_row(0, row, line) }
  })
}

fn play(edit app: App) {
  ui.intercept_keys(event => {
    :key(key, mods) = event else return false
    if mods == :plain {
      handle_key(edit app, key)
      return true
    }

    // These go on to the library, which handles Ctrl-C and Ctrl-Z.
    handle_modified_key(edit app, key, mods)
    false
  })

  if app.screen is :watching(turn) {
    pause = if turn.is_eventful(watched(app).hours) { eventful_turn } else { quiet_turn }
    if ui.after("turn {turn}", pause) { app.show_next_turn() }
  }

  ui.canvas((edit frame) => draw(edit frame, app))
}

fn watched(app: App) -> Outcome {
  app.last_try else panic("a day is opened before it's watched")
}

fn draw(edit frame: Frame, app: App) {
  var page = paint.blank((page_columns, page_rows))
  draw_screen(edit page, app)
  frame.put_frame(0, 0, paint.blank((frame.columns, frame.rows)))
  frame.put_frame((frame.columns - page_columns) / 2, (frame.rows - page_rows) / 2, page)
}

fn draw_screen(edit page: Frame, app: App) {
  if app.game.revealed_tastes() is some(tastes) {
    pages.draw_ending(edit page, app.game, tastes)
    return messages.draw_save_failure(edit page, app)
  }

  draw_play(edit page, app)
}

fn draw_play(edit page: Frame, app: App) {
  match app.screen {
    :rules => pages.draw_rules(edit page, app.game)
    :keys => pages.draw_keys(edit page)
    :readings => pages.draw_readings(edit page)
    :planning => board.draw_planning(edit page, app)
    :watching(turn) => board.draw_watching(edit page, app.game, watched(app), turn)
    :notebook => notebook_page.draw(edit page, app.game, app.bookmark, messages.shown(app))
  }

  messages.draw_save_failure(edit page, app)
}

fn handle_key(edit app: App, key: Key) {
  // Each of these tells the player something about the cats, so only its own key may call it.
  claim if not (old app.screen is :planning and key is :enter) { Game.open never called }
  claim if not (old app.screen is :planning and key == :char('n')) { Game.next_day never called }
  claim if not (old app.message == :question(:ask_owner) and key == :char('y')) {
    Game.ask_owner never called
  }

  // A reading is only taken at a yes to its price.
  claim if not (old app.message is some(:question(:take_reading(_))) and key == :char('y')) {
    Game.take_reading never called
  }

  // Asking why is free.
  claim if key == :char('w') {
    identical(app.game, old app.game) and identical(app.last_try, old app.last_try)
  }

  // The view can't know that a season in play is in its file, so it only quits at a yes.
  claim if not old app.game.is_over
      and not (old app.message is some(:question(:quit | :quit_unsaved)) and key == :char('y')) {
    ui.quit never called
  }

  dismissed = messages.dismiss(edit app, :plain)
  if app.game.is_over {
    if key == :char('q') { ui.quit() }
    return
  }

  // Any key but y means no.
  if dismissed is some(:question(question)) {
    if key != :char('y') { return }
    return match question {
      :ask_owner => app.game.ask_owner()
      :take_reading(_) => app.game.take_reading()
      :quit | :quit_unsaved => ui.quit()
    }
  }

  match app.screen {
    :rules => app.screen = :keys
    :keys => app.screen = :readings
    :readings => app.screen = :planning
    :planning => plan_key(edit app, key, dismissed)
    :watching(_) => watch_key(edit app, key)
    :notebook => notebook_key(edit app, key)
  }
}

// Of the keys with Shift or Ctrl, only Shift-Tab has a job. One that declines a question does
// nothing else.
fn handle_modified_key(edit app: App, key: Key, mods: Mods) {
  if messages.dismiss(edit app, mods) is some(:question(_)) { return }
  if app.screen is :notebook and mods == :shift and key is :tab { app.turn_to_cat(-1) }
}

fn plan_key(edit app: App, key: Key, dismissed: Message?) {
  match key {
    :up | :char('k') => app.move_cursor(-1, 0)
    :down | :char('j') => app.move_cursor(1, 0)
    :left | :char('h') => app.move_cursor(0, -1)
    :right | :char('l') => app.move_cursor(0, 1)
    :char(digit) if digit is '1'..='9' => app.toggle_guest(Int(digit) - Int('1'))
    :char('x') | :backspace | :delete => app.clear_cell()
    :char('X') => app.clear_table()
    :enter => app.open()
    :tab => app.shows_forecast = not app.shows_forecast
    :char('w') => app.ask_why(previous: dismissed)
    :char('b') => app.screen = :notebook
    :char('n') => app.next_day()
    :char('o') => app.ask(:ask_owner)
    :char('?') => app.screen = :rules
    :char('q') => app.ask(:quit)
    else => if Supply.all.first_where(each => key == :char(board.key_for(each))) is some(supply) {
      app.toggle_supply(supply)
    }
  }
}

fn watch_key(edit app: App, key: Key) {
  match key {
    :char(' ') | :right => app.show_next_turn()
    :enter | :escape | :char('q') => app.screen = :planning
    else => {}
  }
}

fn notebook_key(edit app: App, key: Key) {
  match key {
    :tab => app.turn_to_cat(1)
    :left | :char('h') => app.move_to_blank(-1)
    :right | :char('l') => app.move_to_blank(1)
    :up | :char('k') => app.change_guess(-1)
    :down | :char('j') => app.change_guess(1)
    :char(' ') | :page_down => app.turn_sheet(1)
    :page_up => app.turn_sheet(-1)
    :char('o') => app.offer_reading()
    :char('s') => app.write_settled()
    :char('b' | 'q') | :escape => app.screen = :planning
    else => {}
  }
}
