// The state of the interface, and what the player can do to it.
import ./bookmark { Bookmark, sheet_count }
import ./cafe { Cat, Cell, Spot, Supply, hour_count, spot_count }
import ./day { Plan, Refusal }
import ./game { Game, Price }
import ./guess { Blank }
import ./guests { Guest }
import ./outcome { Outcome }
import ./story { Turn }

pub type Screen = rules | keys | readings | planning | watching(Turn) | notebook

// What the player is asked to confirm. If the season has a file, main answers `quit` by saving it,
// and asks `quit_unsaved` if it can't.
pub type Question = ask_owner | take_reading(Price) | quit | quit_unsaved

// Why the last key did nothing.
pub type Warning = refused(Refusal) | not_solved | has_reading | needs_reading

// At most one shows at a time. src/messages has what it shows, and what takes it away.
pub type Message =
  | question(Question)
  | warning(Warning)
  | answer(Size)  // to w, after this many others in a row

pub data App {
  game: Game,
  screen: Screen = :planning,
  last_try: Outcome? = none,
  cursor: Cell = Cell { spot: :window, hour: 0 },
  shows_forecast: Bool = false,
  bookmark: Bookmark = Bookmark {},
  message: Message? = none,
  // Why the last save failed, if it did.
  save_failure: Text? = none,
}

pub fn App.ask(edit self, question: Question) { @message = :question(question) }

fn App.warn(edit self, warning: Warning) { @message = :warning(warning) }

// Whether nothing has changed but the plan, and perhaps a warning.
spec fn App.only_replans(self, before: App) -> Bool {
  identical(self, App { ..before, game: @game, message: @message })
    and @game.only_replans(before.game)
    and (@message == before.message or @message is some(:warning(_)))
}

// The cursor wraps around the table's edges.
pub fn App.move_cursor(edit self, rows: Int, columns: Int) {
  @cursor = Cell {
    spot: Spot.all[(Int(@cursor.spot) + rows).floor_mod(spot_count)],
    hour: (@cursor.hour + columns).floor_mod(hour_count),
  }
}

pub fn App.toggle_supply(edit self, supply: Supply) {
  claim @only_replans(old self) and identical(@game.plan.arrivals, old @game.plan.arrivals)

  // No cell changes but the one under the cursor.
  claim every cell: Cell {
    cell == @cursor or @game.plan.supplies.get(cell) == (old @game.plan.supplies).get(cell)
  }

  // An empty cell takes the supply, if there's one left.
  claim if not (old @game.plan.supplies).has(@cursor)
      and @game.day().supplies_left(old @game.plan, supply) > 0 {
    @game.plan.supplies.entry_list()
      == (old @game.plan.supplies).entry_list() + [MapEntry { key: @cursor, value: supply }]
  }

  var plan = copy @game.plan
  if plan.supplies.get(@cursor) == supply {
    _ = plan.supplies.swap_remove(@cursor)
  } else {
    plan.supplies[@cursor] = supply
    prove if not @game.plan.supplies.has(@cursor) {
      plan.supplies.values() == @game.plan.supplies.values() + [supply]
    }

    prove @game.day().can_seat(plan) and @game.day().keeps_guests_apart(plan)
  }

  @propose(plan)
}

// Seats a guest at the cursor, or takes them out of the plan if they're there already.
pub fn App.toggle_guest(edit self, index: Size) {
  claim @only_replans(old self) and identical(@game.plan.supplies, old @game.plan.supplies)

  // No other guest moves.
  claim every guest: Guest {
    @game.day().requests.get(index)?.guest == guest
      or @game.plan.arrivals.get(guest) == (old @game.plan.arrivals).get(guest)
  }

  // A guest who isn't seated yet sits down at the cursor, if they can.
  claim if @game.day().requests.get(index) is some(request)
      and not (old @game.plan.arrivals).has(request.guest)
      and request.fits_visit_from(@cursor)
      and @game.day().has_room_for(request, @cursor, old @game.plan) {
    @game.plan.arrivals.get(request.guest) == @cursor
  }

  request = @game.day().requests.get(index) else return
  var arrival = @cursor, plan = copy @game.plan

  // A long visit that's put in the guest's last free hour ends there.
  if request.area.has(arrival) and not request.can_start_at(arrival) { arrival.hour -= 1 }
  if plan.arrivals.get(request.guest) == arrival {
    _ = plan.arrivals.swap_remove(request.guest)
  } else {
    plan.arrivals[request.guest] = arrival
  }

  @propose(plan)
}

pub fn App.clear_cell(edit self) {
  claim @game.only_replans(old @game)

  // No other cell loses its supply, and no guest leaves who was somewhere else.
  claim every cell: Cell {
    cell == @cursor or @game.plan.supplies.get(cell) == (old @game.plan.supplies).get(cell)
  }

  claim every request in @game.day().requests {
    (old @game.plan).seats(request, @cursor)
      or @game.plan.arrivals.get(request.guest) == (old @game.plan.arrivals).get(request.guest)
  }

  var plan = copy @game.plan
  _ = plan.supplies.swap_remove(@cursor)
  for request in @game.day().requests {
    if plan.has_guest_at(request, @cursor) { _ = plan.arrivals.swap_remove(request.guest) }
  }

  @propose(plan)
}

pub fn App.clear_table(edit self) {
  claim @game.only_replans(old @game) and @game.plan == Plan {}

  @propose(Plan {})
}

fn App.propose(edit self, take plan: Plan) {
  @game.set_plan(plan) catch refusal { @warn(:refused(refusal)) }
}

// Returns the cats to draw in the table while the player plans.
pub fn App.shown_outcome(self) -> Outcome? {
  claim if @shows_forecast { result is some(shown) and shown == @game.forecast() }

  if @shows_forecast { @game.forecast() } else { @last_try }
}

// `previous` is the message that this key took away. If that was an answer, the next guest's
// follows.
pub fn App.ask_why(edit self, previous: Message?) {
  @message = :answer(if previous is some(:answer(nth)) { nth + 1 } else { 0 })
}

pub fn App.open(edit self) {
  @last_try = @game.open()
  @shows_forecast = false
  @screen = :watching(story.first_turn)
}

pub fn App.show_next_turn(edit self) {
  :watching(turn) = @screen else return
  @screen = if turn.next(@game.cats().size) is some(next) { :watching(next) } else { :planning }
}

pub fn App.next_day(edit self) {
  @game.next_day() catch _ {
    @warn(:not_solved)
    return
  }

  @last_try = none
}

pub fn App.turn_to_cat(edit self, step: Int) {
  cats = @game.cats()
  @bookmark = Bookmark { cat: cats[(Int(@bookmark.cat) + step).floor_mod(cats.size)] }
}

pub fn App.turn_sheet(edit self, step: Int) {
  sheets = sheet_count(@game.notebook, @bookmark.cat)
  @bookmark.sheet = (@bookmark.sheet + step).floor_mod(sheets)
}

pub fn App.move_to_blank(edit self, step: Int) {
  @bookmark.blank = Blank.all[(Int(@bookmark.blank) + step).floor_mod(Blank.all.size)]
}

// What the new guess can't explain is on the first sheet, so this turns back to that.
pub fn App.change_guess(edit self, step: Int) {
  cat = @bookmark.cat
  @game.set_guess(cat, @bookmark.blank.turned(cat, @game.notebook.guesses[Int(cat)], step))
  @bookmark.sheet = 0
}

pub fn App.offer_reading(edit self) {
  if @game.reading is none {
    @ask(:take_reading(@game.reading_price()))
  } else {
    @warn(:has_reading)
  }
}

// This turns back to the first sheet, as any other change of guess does.
pub fn App.write_settled(edit self) {
  claim every other: Cat {
    (other == @bookmark.cat and @game.reading is not none)
      or @game.notebook.guesses[Int(other)] == old @game.notebook.guesses[Int(other)]
  }

  claim if (old @game).reading_of(@bookmark.cat) is some(shown) {
    @game.notebook.guesses[Int(@bookmark.cat)]
      == shown.filled_in(old @game.notebook.guesses[Int(@bookmark.cat)])
  }

  cat = @bookmark.cat
  reading = @game.reading_of(cat) else {
    @warn(:needs_reading)
    return
  }

  @game.set_guess(cat, reading.filled_in(@game.notebook.guesses[Int(cat)]))
  @bookmark.sheet = 0
}
