// Draws one cat's page of the notebook: the player's guess, and below it the evidence.
import extra/tui { Color, Frame, Run }
import ./bookmark { Bookmark, sheet_count, sightings_per_sheet }
import ./cafe { Cat, Seat, Spot, clock_time }
import ./game { Game }
import ./guess { Blank, Entry }
import ./notebook { Notebook, Sighting, Tally }
import ./paint { bad, faint, gold, good, over, plain, strong }
import ./reading { Reading }
import ./seating { settle }
import ./taste { Lure, Scene, Taste }
import ./words

const tally_row = 6
const first_sighting_row = 9
const spot_width = 9
const loft_column = 69
const nap_column = 76

const tally_label = "Taken when free:"

const reading_legend =
  "● settled: one entry is possible   ○ open: several are   ✗ yours is ruled out"

pub fn draw(edit page: Frame, game: Game, bookmark: Bookmark, message: Run?) {
  draw_tabs(edit page, game, bookmark.cat)
  reading = game.reading_of(bookmark.cat)
  draw_guess(edit page, game.notebook.guesses[Int(bookmark.cat)], bookmark.blank, reading)
  tallies = Lure.all.map(lure => game.notebook.tally(bookmark.cat, lure))
  draw_tallies(edit page, tallies)
  if reading is some(shown) { draw_reading(edit page, shown, bookmark.blank, tallies) }
  draw_sightings(edit page, game.notebook, bookmark)

  // The notebook has no line to spare, so a message takes the place of its keys.
  if message is some(run) {
    return paint.put_line(edit page, paint.page_rows - 1, run.text, run.style)
  }

  paint.put_keys(edit page, [
    ("Tab", "next cat"),
    ("←→", "blank"),
    ("↑↓", "change guess"),
    ("Space", "more"),
    if reading is none { ("o", "reading") } else { ("s", "write settled") },
    ("b", "back"),
  ])
}

fn draw_tabs(edit page: Frame, game: Game, open_at: Cat) {
  page.put(1, 0, "Notebook  ", strong)
  for cat in game.cats() {
    if cat == open_at {
      page.append("[{cat.title}]", over(paint.highlight, paint.coat(cat)))
    } else {
      page.append(" {cat.title} ", paint.coat(cat))
    }

    if game.notebook.unexplained_count(cat) > 0 {
      page.append("✗ ", bad)
    } else {
      page.append("  ", plain)
    }
  }
}

fn draw_guess(edit page: Frame, guess: Taste, selected: Blank, reading: Reading?) {
  for i, blank in Blank.all {
    // The first title is the longest, and needs more room if it has a mark.
    column = 1 + 11 * i + if i > 0 and reading is not none { 2 } else { 0 }
    page.put(column + 1, 2, blank.title, faint)
    var text = blank.text(guess), style = if blank == selected { strong } else { plain }
    if reading is some(shown) {
      (mark, mark_style) = if shown.is_settled(blank) { ("●", good) } else { ("○", plain) }
      page.put(column - 1, 2, mark, mark_style)
      if shown.rules_out(blank, blank.entry(guess)) { (text, style) = ("✗{text}", bad) }
    }

    if blank == selected {
      page.put(column, 3, "[{text.pad_end(8)}]", over(paint.highlight, style))
    } else {
      page.put(column, 3, " {text.pad_end(8)} ", over(paint.stripe(0), style))
    }
  }

  page.put(2, 4, selected.meaning, faint)
}

// What's possible goes just above the tallies, so the longest of those push it over the blank's
// meaning.
fn draw_reading(edit page: Frame, reading: Reading, selected: Blank, tallies: [Tally]) {
  count = "{reading.settled_count()} of {Blank.all.size} settled"
  page.put(paint.page_columns - 1 - count.size, 0, count, gold)
  page.put(1, 1, reading_legend, faint)
  names = reading.entries(selected).map(name_of).join(", ")
  paint.put_line(edit page, first_tally_row(tallies) - 1, " Possible: {names}", gold)
}

fn name_of(entry: Entry) -> Text {
  if entry is :rival(none) { "none" } else { entry.text() }
}

// `tallies` has one for each lure. Long ones spill into the empty row below, and then the one
// above.
fn draw_tallies(edit page: Frame, tallies: [Tally]) {
  first_row = first_tally_row(tallies)
  page.put(1, first_row, tally_label, faint)
  for i, line in tally_lines(tallies) { page.put_row(1 + tally_label.size, first_row + i, line) }
}

fn first_tally_row(tallies: [Tally]) -> Int {
  if tally_lines(tallies).size > 2 { tally_row - 1 } else { tally_row }
}

// This isn't `tui.wrap`, which could part a count from its name.
fn tally_lines(tallies: [Tally]) -> List<List<Run>> {
  columns = paint.page_columns - 2 - tally_label.size
  var lines: List<List<Run>> = [[]]
  for lure in Lure.all {
    tally = tallies[Int(lure)]
    entry = [
      Run { text: "  {lure.name} ", style: plain },
      Run { text: "{tally.taken}/{tally.offered}", style: gold },
    ]
    if tui.row_width(lines[lines.size - 1]) + tui.row_width(entry) > columns { lines.push([]) }
    lines[lines.size - 1].extend(entry)
  }

  lines
}

fn spot_column(spot: Spot) -> Int { 15 + spot_width * Int(spot) }

fn draw_sightings(edit page: Frame, notebook: Notebook, bookmark: Bookmark) {
  sightings = notebook.page(bookmark.cat)
  if sightings.is_empty() {
    return page.put(1, first_sighting_row, words.no_sightings, plain)
  }

  page.put(3, first_sighting_row - 1, "Day", faint)
  page.put(loft_column + 1, first_sighting_row - 1, "Loft", faint)
  page.put(nap_column, first_sighting_row - 1, "Nap", faint)
  for spot in Spot.all {
    page.put(spot_column(spot) + 1, first_sighting_row - 1, spot.title, faint)
  }

  guess = notebook.guesses[Int(bookmark.cat)]
  for i, sighting in sightings[bookmark.sheet * sightings_per_sheet..].first_items(
    sightings_per_sheet
  ) {
    draw_sighting(edit page, first_sighting_row + i, sighting, guess)
  }

  draw_foot(
    edit page,
    explained: sightings.size - notebook.unexplained_count(bookmark.cat),
    seen: sightings.size,
    sheet: bookmark.sheet + 1,
    sheets: sheet_count(notebook, bookmark.cat),
  )
}

fn draw_foot(edit page: Frame, explained: Size, seen: Size, sheet: Size, sheets: Size) {
  style = if explained == seen { good } else { bad }
  page.put(1, 21, words.explained_text(explained, seen), style)
  position = "Sheet {sheet} of {sheets}"
  page.put(paint.page_columns - 1 - position.size, 21, position, faint)
  page.put(1, 22, "[ ] where it went   ? where your guess would send it   ☺ a guest", faint)
}

// A row shows the café as the cat found it, with a name in each spot that was already taken.
fn draw_sighting(edit page: Frame, row: Int, sighting: Sighting, guess: Taste) {
  stripe = paint.stripe(row + 1)
  page.put(1, row, " ".repeat(paint.page_columns - 2), over(stripe, plain))
  if sighting.fits(guess) {
    page.put(1, row, "✓", over(stripe, good))
  } else {
    page.put(1, row, "✗", over(stripe, bad))
  }

  page.append("  {"{sighting.day}".pad_start(2)}  {clock_time(sighting.hour)}", over(stripe, faint))

  expected = settle(guess, sighting.scene).place
  for spot in Spot.all {
    is_chosen = sighting.place == :spot(spot)
    background = if is_chosen { paint.highlight } else { stripe }
    (left, right) = if is_chosen {
      ("[", "]")
    } else if expected == :spot(spot) {
      ("?", " ")
    } else {
      (" ", " ")
    }

    page.put(
      spot_column(spot),
      row,
      "{left}{" ".repeat(spot_width - 2)}{right}",
      over(background, strong),
    )
    draw_spot(edit page, row, sighting.scene, spot, background)
  }

  if sighting.place is :loft {
    page.put(loft_column, row, "[ · ]", over(paint.highlight, strong))
  } else if expected is :loft {
    page.put(loft_column, row, "? ·", over(stripe, strong))
  }

  if sighting.did_eat {
    meal = if sighting.slept is some(hours) { "{hours}h" } else { "ate" }
    page.put(nap_column, row, meal, over(stripe, plain))
  }
}

fn draw_spot(edit page: Frame, row: Int, scene: Scene, spot: Spot, background: Color) {
  column = spot_column(spot) + 1
  if scene.sitter(spot) is some(sitter) {
    return page.put(column, row, sitter.title, over(background, paint.coat(sitter)))
  }

  seat = scene.seats[Int(spot)]
  if seat == Seat {} { page.put(column + 3, row, "·", over(background, faint)) }
  if seat.is_sunny { page.put(column, row, "☼", over(background, gold)) }
  if seat.has_guest { page.put(column + 6, row, "☺", over(background, strong)) }
  if seat.supply is some(supply) {
    icon = paint.icon(supply)
    page.put(column + 2, row, icon.text, over(background, icon.style))
  }
}
