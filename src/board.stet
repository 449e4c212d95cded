// Draws the café: the table of spots by hour, with the supplies and the guests below it.
import extra/tui { Color, Frame, Run, Style, wrap }
import ./app { App }
import ./cafe { Cat, Cell, Hour, Spot, Supply, Weather, clock_time, hour_count }
import ./game { Game }
import ./messages
import ./outcome { Outcome }
import ./paint { bad, faint, gold, good, over, plain, strong }
import ./season { DayNumber, day_count }
import ./seating { Activity, Seating, Stay }
import ./story { Turn }
import ./words

const cell_width = 10
const stars_column = 74
const loft_row = 14
const notice_row = 15
const supplies_row = 16
const guests_row = 17
const message_row = 21

fn column_of(hour: Int) -> Int { 12 + (cell_width + 1) * hour }

fn row_of(spot: Spot) -> Int { 2 + 2 * Int(spot) }

pub table key_for(supply: Supply) -> Char {
  :cushion => 'c'
  :fish    => 'f'
  :cream   => 'm'
}

pub fn draw_planning(edit page: Frame, app: App) {
  draw_cafe(edit page, app.game)
  shown = app.shown_outcome()
  if shown is some(outcome) {
    // Once the plan has changed, the last try is only a reminder.
    is_faded = outcome.plan != app.game.plan
    for hour in 0..hour_count {
      draw_hour(edit page, app.game, outcome.hours, hour, is_faded)
    }

    draw_verdicts(edit page, app.game, outcome, is_faded, hour_count)
    if not is_faded { draw_repeat_notice(edit page, outcome) }
  }

  draw_stars(edit page, app.game.stars.sum())
  draw_reading_notice(edit page, app.game)
  draw_cursor(edit page, app.cursor)
  if app.shows_forecast { page.put(1, 1, " FORECAST ", over(paint.highlight, strong)) }
  draw_message(edit page, app, shown)
  paint.put_keys(edit page, [
    ("c f m", "supply"),
    ("1-4", "guest"),
    ("Enter", "open"),
    ("b", "notebook"),
    ("Tab", "forecast"),
    ("?", "help"),
    ("q", "quit"),
  ])
}

// Shows the day as far as this turn. Cats that have yet to choose are faded in their old places,
// until a senior takes those.
pub fn draw_watching(edit page: Frame, game: Game, outcome: Outcome, turn: Turn) {
  draw_cafe(edit page, game)
  for hour in 0..turn.hour {
    draw_hour(edit page, game, outcome.hours, hour, is_faded: false)
  }

  for cat in reverse game.cats() {
    stay = outcome.hours[turn.hour].stay_of(cat)
    is_waiting = Int(cat) > Int(turn.cat) and stay.activity is not :napping
    shown = if is_waiting {
      Stay { place: Turn { ..turn, cat }.came_from(outcome.hours) }
    } else {
      stay
    }

    draw_cat(edit page, game, turn.hour, cat, shown, is_faded: is_waiting)
  }

  page.put(column_of(turn.hour) + 1, 1, " {clock_time(turn.hour)} ", over(paint.highlight, strong))
  draw_verdicts(edit page, game, outcome, is_faded: false, hours_past: turn.hour)
  draw_repeat_notice(edit page, outcome)
  page.put(1, message_row, turn.tell(outcome.hours), paint.coat(turn.cat))
  paint.put_keys(edit page, [("Space", "next cat"), ("Enter", "skip to closing time")])
}

fn draw_cafe(edit page: Frame, game: Game) {
  draw_heading(edit page, game.number, game.day().weather, game.tries)
  draw_grid(edit page)
  for spot in Spot.all {
    for hour in 0..hour_count { draw_cell(edit page, game, Cell { spot, hour }) }
  }

  draw_supplies(edit page, game)
  draw_guests(edit page, game)
}

// The game's name gives way if the tries would reach the stars.
fn draw_heading(edit page: Frame, day: DayNumber, weather: Weather, tries: Size) {
  var runs: List<Run> = [
    Run { text: "Where the Cats Settle   ", style: strong },
    Run { text: "Day {day} of {day_count} · {weather.title}", style: plain },
  ]
  if tries > 0 {
    runs.push(Run { text: " · {tries.with_noun("try", "tries")}", style: faint })
  }

  if 1 + tui.row_width(runs) >= stars_column { _ = runs.remove(0) }
  page.put_row(1, 0, runs)
}

fn draw_stars(edit page: Frame, stars: Int) { page.put(stars_column, 0, "★ {stars}", gold) }

fn draw_grid(edit page: Frame) {
  for hour in 0..hour_count { page.put(column_of(hour) + 2, 1, clock_time(hour), faint) }

  empty_row = " ".repeat(cell_width) + "│{" ".repeat(cell_width)}".repeat(hour_count) + "│"
  for row in row_of(:window)..=loft_row {
    page.put(1, row, empty_row, over(paint.stripe(row / 2 + 1), paint.rule))
  }

  for i, spot in Spot.all {
    page.put(2, row_of(spot), spot.title, over(paint.stripe(i), plain))
  }

  page.put(2, loft_row, "Loft", over(paint.stripe(0), faint))
}

fn ground(game: Game, cell: Cell) -> Color {
  if game.day().weather.shines_on(cell) { paint.sunlight } else { paint.stripe(Int(cell.spot)) }
}

// A cell's first line has the sun, the supply and the guest. The second is for a cat.
fn draw_cell(edit page: Frame, game: Game, cell: Cell) {
  (column, row, background) = (column_of(cell.hour), row_of(cell.spot), ground(game, cell))
  for line in 0..2 {
    page.put(column, row + line, " ".repeat(cell_width), over(background, plain))
  }

  if game.day().weather.shines_on(cell) { page.put(column, row, "☼", over(background, gold)) }
  if game.plan.supplies.get(cell) is some(supply) {
    icon = paint.icon(supply)
    page.put(column + 1, row, icon.text, over(background, icon.style))
  }

  requests = game.day().requests
  if requests.first_where(request => game.plan.has_guest_at(request, cell)) is some(seated) {
    page.put(column + 5, row, seated.guest.title, over(background, strong))
    return
  }

  // Each guest's number marks the cells that they would accept.
  for i, request in requests {
    if request.area.has(cell) {
      page.put(column + 5 + i, row, "{i + 1}", over(background, faint))
    }
  }
}

table face(activity: Activity) -> Str {
  :sitting => "^.^"
  :eating  => "^o^"
  :napping => "-.-"
}

fn draw_hour(edit page: Frame, game: Game, hours: [Seating], hour: Hour, is_faded: Bool) {
  for cat in game.cats() {
    draw_cat(edit page, game, hour, cat, hours[hour].stay_of(cat), is_faded)
  }
}

fn draw_cat(edit page: Frame, game: Game, hour: Hour, cat: Cat, stay: Stay, is_faded: Bool) {
  style = if is_faded { faint } else { paint.coat(cat) }
  match stay.place {
    :spot(spot) => {
      text = "{face(stay.activity)} {cat.title}".pad_end(cell_width)
      page.put(
        column_of(hour),
        row_of(spot) + 1,
        text,
        over(ground(game, Cell { spot, hour }), style),
      )
    }
    :loft => {
      page.put(
        column_of(hour) + 2 * Int(cat),
        loft_row,
        cat.initial(),
        over(paint.stripe(0), style),
      )
    }
  }
}

fn draw_cursor(edit page: Frame, cell: Cell) {
  style = over(paint.highlight, strong)
  for line, (left, right) in [("┏", "┓"), ("┗", "┛")] {
    page.put(column_of(cell.hour) - 1, row_of(cell.spot) + line, left, style)
    page.put(column_of(cell.hour) + cell_width, row_of(cell.spot) + line, right, style)
  }
}

fn draw_supplies(edit page: Frame, game: Game) {
  page.put(1, supplies_row, "", plain)
  for supply in Supply.all {
    left = game.day().supplies_left(game.plan, supply)
    icon = paint.icon(supply)
    page.append("{key_for(supply)} ", gold)
    page.append(icon.text, icon.style)
    page.append(" {supply.name} ×{left}   ", if left > 0 { plain } else { faint })
  }
}

fn draw_guests(edit page: Frame, game: Game) {
  for i, request in game.day().requests {
    row = guests_row + i
    page.put(1, row, "{i + 1} ", gold)
    page.append(request.guest.full_title, strong)
    page.put(14, row, words.wish_text(request.wish), plain)
    page.put(48, row, words.spots_text(request.area), faint)
    page.put(65, row, words.hours_text(request.area), faint)
  }
}

// Marks each guest whose visit is over.
fn draw_verdicts(edit page: Frame, game: Game, outcome: Outcome, is_faded: Bool, hours_past: Int) {
  for i, request in game.day().requests {
    arrival = outcome.plan.arrivals.get(request.guest)
    end = if arrival is some(cell) { cell.hour + request.wish.hours() } else { hour_count }
    if end > hours_past { continue }

    (mark, style) = if outcome.pleases(request) { ("♥", good) } else { ("✗", bad) }
    page.put(78, guests_row + i, mark, if is_faded { faint } else { style })
    if arrival is some(cell) and not is_faded {
      background = ground(game, Cell { ..cell, hour: end - 1 })
      page.put(column_of(end - 1) + 9, row_of(cell.spot), mark, over(background, style))
    }
  }
}

fn draw_repeat_notice(edit page: Frame, outcome: Outcome) {
  if outcome.was_repeat { page.put(1, notice_row, words.repeat_notice, gold) }
}

// Like the stars, this isn't shown while a try is told, where it would give away a win.
fn draw_reading_notice(edit page: Frame, game: Game) {
  if game.owes_star() {
    page.put(50, notice_row, words.star_owed_notice, gold)
  } else if game.paid_star_today {
    page.put(50, notice_row, words.star_paid_notice, gold)
  }
}

// Unless there's a message, the first line says how the day stands, and the second what happened at
// the cursor.
fn draw_message(edit page: Frame, app: App, shown: Outcome?) {
  if messages.shown(app) is some(message) {
    return paint.put_prose(edit page, message_row, message.text, message.style)
  }

  status = words.status_text(app, shown)
  page.put(1, message_row, status, if app.game.is_solved() { good } else { plain })
  if shown is some(outcome)
      and outcome.hours[app.cursor.hour].sitter(app.cursor.spot) is some(cat) {
    page.put(1, message_row + 1, Turn { hour: app.cursor.hour, cat }.tell(outcome.hours), faint)
  }
}
