// Draws the café: the table of spots by hour, with the supplies and the guests below it.
import extra/tui { Color, Frame, Style, wrap }
import ./app { App }
import ./cafe { Cell, Spot, Supply, clock_time, hour_count }
import ./game { Game }
import ./paint { bad, faint, gold, over, plain, strong }
import ./season { day_count }
import ./words

const cell_width = 10
const loft_row = 14
const supplies_row = 16
const guests_row = 17
const message_row = 21

fn column_of(hour: Int) -> Int { 12 + (cell_width + 1) * hour }

fn row_of(spot: Spot) -> Int { 2 + 2 * Int(spot) }

pub table key_for(supply: Supply) -> Char {
  :cushion => 'c'
  :fish    => 'f'
  :cream   => 'm'
}

pub fn draw(edit page: Frame, app: App) {
  draw_heading(edit page, app.game)
  draw_grid(edit page)
  for spot in Spot.all {
    for hour in 0..hour_count { draw_cell(edit page, app.game, Cell { spot, hour }) }
  }

  draw_cursor(edit page, app.cursor)
  draw_supplies(edit page, app.game)
  draw_guests(edit page, app.game)
  paint.put_prose(edit page, message_row, app.warning, bad)
  paint.put_keys(edit page, [("c f m", "supply"), ("1-4", "guest"), ("x", "clear"), ("q", "quit")])
}

fn draw_heading(edit page: Frame, game: Game) {
  page.put(1, 0, "Where the Cats Settle", strong)
  page.append("   Day {game.number} of {day_count} · {game.day().weather.title}", plain)
  page.put(73, 0, "★ {game.stars.sum()}", gold)
}

fn draw_grid(edit page: Frame) {
  for hour in 0..hour_count { page.put(column_of(hour) + 2, 1, clock_time(hour), faint) }

  empty_row = " ".repeat(cell_width) + "│{" ".repeat(cell_width)}".repeat(hour_count) + "│"
  for row in row_of(:window)..=loft_row {
    page.put(1, row, empty_row, over(paint.stripe(row / 2 + 1), paint.rule))
  }

  for i, spot in Spot.all {
    page.put(2, row_of(spot), spot.title, over(paint.stripe(i), plain))
  }

  page.put(2, loft_row, "Loft", over(paint.stripe(0), faint))
}

fn ground(game: Game, cell: Cell) -> Color {
  if game.day().weather.shines_on(cell) { paint.sunlight } else { paint.stripe(Int(cell.spot)) }
}

// A cell's first line has the sun, the supply and the guest. The second is for a cat.
fn draw_cell(edit page: Frame, game: Game, cell: Cell) {
  (column, row, background) = (column_of(cell.hour), row_of(cell.spot), ground(game, cell))
  for line in 0..2 {
    page.put(column, row + line, " ".repeat(cell_width), over(background, plain))
  }

  if game.day().weather.shines_on(cell) { page.put(column, row, "☼", over(background, gold)) }
  if game.plan.supplies.get(cell) is some(supply) {
    icon = paint.icon(supply)
    page.put(column + 1, row, icon.text, over(background, icon.style))
  }

  requests = game.day().requests
  if requests.first_where(request => game.plan.has_guest_at(request, cell)) is some(seated) {
    page.put(column + 5, row, seated.guest.title, over(background, strong))
    return
  }

  // Each guest's number marks the cells that they would accept.
  for i, request in requests {
    if request.area.has(cell) {
      page.put(column + 5 + i, row, "{i + 1}", over(background, faint))
    }
  }
}

fn draw_cursor(edit page: Frame, cell: Cell) {
  style = over(paint.highlight, strong)
  for line, (left, right) in [("┏", "┓"), ("┗", "┛")] {
    page.put(column_of(cell.hour) - 1, row_of(cell.spot) + line, left, style)
    page.put(column_of(cell.hour) + cell_width, row_of(cell.spot) + line, right, style)
  }
}

fn draw_supplies(edit page: Frame, game: Game) {
  page.put(1, supplies_row, "", plain)
  for supply in Supply.all {
    left = game.day().supplies_left(game.plan, supply)
    icon = paint.icon(supply)
    page.append("{key_for(supply)} ", gold)
    page.append(icon.text, icon.style)
    page.append(" {supply.name} ×{left}   ", if left > 0 { plain } else { faint })
  }
}

fn draw_guests(edit page: Frame, game: Game) {
  for i, request in game.day().requests {
    row = guests_row + i
    page.put(1, row, "{i + 1} ", gold)
    page.append(request.guest.full_title, strong)
    page.put(14, row, words.wish_text(request.wish), plain)
    page.put(48, row, words.spots_text(request.area), faint)
    page.put(65, row, words.hours_text(request.area), faint)
  }
}
