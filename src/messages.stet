// What a message shows, and what takes it away.
import extra/tui { Frame, Mods, Run }
import ./app { App, Message }
import ./paint { bad, gold, page_rows }
import ./words

// Returns the message's words, in its color. The table and the notebook each find room for them.
pub fn shown(app: App) -> Run? {
  match try app.message {
    :question(question) => Run { text: words.question_text(question), style: gold }
    :warning(warning) => Run { text: words.warning_text(warning), style: bad }
    :answer(nth) => Run { text: answer_text(app, nth), style: gold }
  }
}

// This is worked out as it's drawn, so the proof that the screens keep the secret covers it.
fn answer_text(app: App, nth: Size) -> Text {
  outcome = app.shown_outcome() else return words.nothing_to_explain
  letdowns = outcome.letdowns(app.game.day().requests)
  if letdowns.is_empty() {
    return words.all_pleased(if app.shows_forecast { :forecast } else { :past })
  }

  (guest, letdown) = letdowns[nth % letdowns.size]
  if app.shows_forecast {
    words.forecast_answer(guest, letdown, outcome.motives_for(letdown, app.game.notebook.guesses))
  } else {
    words.try_answer(guest, letdown, outcome.observation_of(letdown))
  }
}

// Every key does this first. It returns the message that the key took away, if it did.
pub fn dismiss(edit app: App, mods: Mods) -> Message? {
  // At the table, a key with Shift or Ctrl leaves a question or a warning standing.
  is_left_standing =
    mods != :plain and app.screen is :planning and app.message is some(:question(_) | :warning(_))
  if is_left_standing { none } else { app.message.take() }
}

// No key takes a failed save away, so it shows beside any message. It covers the line above the
// keys, unless an answer to w may need that line, and then it covers the keys.
pub fn draw_save_failure(edit page: Frame, app: App) {
  reason = app.save_failure else return
  row = if app.message is some(:answer(_)) { page_rows - 1 } else { page_rows - 2 }
  paint.put_line(edit page, row, words.save_failure_text(reason), bad)
}
