// Why every day can be won at the keyboard. These functions play the part of the player, and the
// game never calls them.
part of view

// Whether the table is showing, and waiting for a key.
spec fn is_at_table(app: App) -> Bool {
  app.screen is :planning and app.message is not some(:question(_)) and not app.game.is_over
}

fn go_to(edit app: App, cell: Cell) {
  proved require is_at_table(app)
  claim is_at_table(app) and app.cursor == cell and identical(app.game, old app.game)

  rows = (Int(cell.spot) - Int(app.cursor.spot)).floor_mod(spot_count)
  for done in 0..rows {
    invariant is_at_table(app) and identical(app.game, old app.game)
    invariant Int(app.cursor.spot) == (Int(old app.cursor.spot) + done) % spot_count

    handle_key(edit app, :down)
  }

  columns = (cell.hour - app.cursor.hour).floor_mod(hour_count)
  for done in 0..columns {
    invariant is_at_table(app)
      and identical(app.game, old app.game)
      and app.cursor.spot == cell.spot
    invariant app.cursor.hour == (old app.cursor.hour + done) % hour_count

    handle_key(edit app, :right)
  }
}

fn key_in_supplies(edit app: App, plan: Plan) {
  proved require is_at_table(app), app.game.day().can_supply(plan)
  proved require app.game.plan.supplies.is_empty(), app.game.plan.arrivals.is_empty()
  claim is_at_table(app) and app.game.only_replans(old app.game)
  claim app.game.plan.supplies == plan.supplies and app.game.plan.arrivals.is_empty()

  for at, entry in plan.supplies.entry_list() {
    invariant is_at_table(app) and app.game.only_replans(old app.game)
    invariant app.game.plan.arrivals.is_empty()
    invariant app.game.plan.supplies.entry_list() == plan.supplies.entry_list()[..at]

    go_to(edit app, entry.key)
    prove app.game.plan.supplies.values() == plan.supplies.values()[..at]
    prove plan.supplies.values()[..at].count_of(entry.value)
      < plan.supplies.values().count_of(entry.value)
    prove not app.game.plan.supplies.has(entry.key)
    handle_key(edit app, :char(board.key_for(entry.value)))
  }
}

table guest_key(index: Size) -> Char {
  0 => '1'
  1 => '2'
  2 => '3'
  _ => '4'
}

// This stands apart from the loop below, whose proof would otherwise search through every key.
fn key_in_guest(edit app: App, index: Size, request: Request, arrival: Cell) {
  proved require is_at_table(app), app.game.day().requests.get(index) == request
  proved require not app.game.plan.arrivals.has(request.guest), request.fits_visit_from(arrival)
  proved require app.game.day().has_room_for(request, arrival, app.game.plan)
  claim is_at_table(app) and app.game.only_replans(old app.game)
  claim identical(app.game.plan.supplies, old app.game.plan.supplies)
  claim every guest: Guest {
    app.game.plan.arrivals.get(guest)
      == if guest == request.guest { arrival } else { (old app.game.plan.arrivals).get(guest) }
  }

  go_to(edit app, arrival)
  prove app.game.day().requests.get(index) == request and index < 4
  prove app.game.day().has_room_for(request, arrival, app.game.plan)
  handle_key(edit app, :char(guest_key(index)))
}

fn key_in_guests(edit app: App, plan: Plan) {
  proved require is_at_table(app), app.game.day().allows(plan), app.game.plan.arrivals.is_empty()
  claim is_at_table(app) and app.game.only_replans(old app.game)
  claim app.game.plan.arrivals == plan.arrivals
  claim identical(app.game.plan.supplies, old app.game.plan.supplies)

  requests = copy app.game.day().requests
  for index, request in requests {
    invariant is_at_table(app) and app.game.only_replans(old app.game)
    invariant identical(app.game.plan.supplies, old app.game.plan.supplies)
    invariant every guest: Guest {
      app.game.plan.arrivals.get(guest)
        == if any done in requests[..index] { done.guest == guest } {
          plan.arrivals.get(guest)
        } else {
          none
        }
    }

    arrival = plan.arrivals.get(request.guest) else continue
    prove not app.game.plan.arrivals.has(request.guest)
    prove request.fits_visit_from(arrival)
    key_in_guest(edit app, index, request, arrival)
  }
}

// Any plan that the day allows can be keyed in, whatever the table held before.
fn key_in(edit app: App, plan: Plan) {
  proved require is_at_table(app), app.game.day().allows(plan)
  claim never panics
  claim is_at_table(app) and app.game.only_replans(old app.game) and app.game.plan == plan

  handle_key(edit app, :char('X'))
  key_in_supplies(edit app, plan)
  key_in_guests(edit app, plan)
}

// This stands apart too, for the same reason as `key_in_guest`.
fn press_enter(edit app: App) {
  proved require is_at_table(app), app.game.plan_wins()
  claim app.game.is_solved() and app.game.number == old app.game.number
  claim app.game.had_help == old app.game.had_help

  handle_key(edit app, :enter)
}

// A player who thought of the owner's plan could key it in and solve the day, with no help.
pub fn every_day_can_be_won(edit app: App) {
  proved require is_at_table(app)
  claim app.game.is_solved() and app.game.number == old app.game.number
  claim app.game.had_help == old app.game.had_help

  var helped = copy app.game
  helped.ask_owner()
  key_in(edit app, helped.plan)
  proof app.game.wins_with_owners_plan(helped)
  press_enter(edit app)
}
