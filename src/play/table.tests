// Filling in the table, watching a try, the forecast, and the line under the guests.
import /src/board
import /src/cafe { Cell, Hour }
import /src/day { Plan }
import /src/game { Game }
import /src/outcome { Outcome }
import /src/screen_checks { shows }
import /src/season
import /src/taste { Taste }
import ./player { Player, expect_table_of_last_try, first_day, on_day, status_on, winning_keys }

test "the screen shows the table, the stock and the requests" {
  screen = first_day().press("")
  expect screen.contains("Bookcase │          │☼         │          │          │     1    │")
  expect screen.contains(`c ≈≈≈ cushion ×1   f ><> fish ×1   m \_/ cream ×1`)
  expect screen.contains(
    "Old Wang   wants Ah-Ma's company             Bookcase/Sofa    15:00-17:00"
  )
}

test "a supply is put down, replaced and picked up again" {
  var player = first_day()
  expect player.press("c").contains("┏☼≈≈≈ ")
  expect player.press("f").contains("cushion ×1   f ><> fish ×0")
  expect player.press(each("f", "x", "lX")).contains("fish ×1")
}

test "a supply that has run out is refused, until the next key" {
  var player = first_day()
  expect player.press("clc").contains("There's no cushion left")
  expect not player.press("l").contains("There's no") and player.app.game.plan.supplies.size == 1
}

test "a guest is seated only where they'll sit, and moves when seated again" {
  var player = first_day()
  expect player.press("1").contains("Old Wang will only sit at Bookcase/Sofa, 15:00-17:00.")
  expect player.press("jh1").contains("│     1    ┏     Wang ┓")
  expect player.press("\x1b[D1").contains("┏     Wang ┓     1    │")
  _ = player.press(each("1", "x"))
  expect player.app.game.plan.arrivals.is_empty()
}

test "a number that no guest has does nothing" {
  expect first_day().press("9") == first_day().press("")
}

test "a long visit that's put in the guest's last hour ends there" {
  var player = on_day(4)
  requests = player.app.game.day().requests
  index = requests.find_where(request => request.wish.hours() == 2) else panic("no long visit")
  last = requests[index].area.last
  player.app.cursor = last
  _ = player.press("{index + 1}")
  expect player.app.game.plan.arrivals.values().map(cell => cell.hour) == [last.hour - 1]
}

// Returns the plan after one key is pressed in this cell.
fn plan_after(game: Game, cursor: Cell, key: Str) -> Plan {
  var player = Player(game)
  player.app.cursor = cursor
  _ = player.press(key)
  player.app.game.plan
}

test "anything in a full table can be picked up or cleared, and a guest moved to any free seat" {
  set_time_limit(120s)
  var player = on_day(each(6, 12))
  _ = player.press("oy")
  (game, plan, requests) = (player.app.game, player.app.game.plan, player.app.game.day().requests)
  for cell, supply in plan.supplies {
    for key in ["x", "{board.key_for(supply)}"] {
      expect not plan_after(game, cell, key).supplies.has(cell)
    }
  }

  for i, request in requests {
    (guest, key, arrival) = (request.guest, "{i + 1}", plan.arrivals[request.guest])
    expect not plan_after(game, arrival, key).arrivals.has(guest)
    for hour in arrival.hour..arrival.hour + request.wish.hours() {
      expect not plan_after(game, Cell { ..arrival, hour }, "x").arrivals.has(guest)
    }

    for start in request.starts().filter(cell => cell != arrival) {
      visit = List.filled_by(request.wish.hours(), n => Cell { ..start, hour: start.hour + n })
      is_taken = requests.any(other => {
        other.guest != guest and visit.any(cell => plan.has_guest_at(other, cell))
      })

      expect plan_after(game, start, key).arrivals[guest] == if is_taken { arrival } else { start }
    }
  }
}

test "the cats take their turns one at a time, and then the table can be changed again" {
  var player = first_day()
  opening = player.press("jjc\r")
  expect opening.contains("11:00  Ah-Ma pads over to the window.")
    and not opening.contains("^.^ Oolong")
  player.session.advance(900ms)
  expect player.press("").contains("11:00  Oolong pads over to the sofa.")
  expect player.press(" ").contains("11:00  Taro stays put.")

  for _ in 0..16 {
    expect player.app.screen is :watching(_)
    player.session.advance(900ms)
    _ = player.press("")
  }

  expect player.press("").contains("Wishes granted last time: 0 of 1.")
}

test "a guest's verdict isn't shown until their visit is over" {
  var player = first_day()
  expect not player.press("{winning_keys}\r{" ".repeat(14)}").contains("♥")
  expect player.press(" ").contains("Wang♥")
}

test "the next day comes only after every wish is granted" {
  var player = first_day()
  expect player.press("\r\r").contains("✗")
  expect player.press("n").contains("won't leave") and player.app.game.number == 1

  solved = player.press("{winning_keys}\r\r")
  expect solved.contains("★★★")
    and solved.contains("15:00  Ah-Ma pads over to the sofa, and tucks in.")
  tomorrow = player.press("n")
  expect tomorrow.contains("Day 2 of 12") and not tomorrow.contains("^.^")
}

test "each day's plan can be typed in, and the table shows what the cats found and did" {
  set_time_limit(120s)
  var player = first_day()
  for _ in 1..=12 {
    var helped = copy player.app.game
    helped.ask_owner()
    for cell, supply in helped.plan.supplies {
      player.go_to(cell)
      _ = player.press(["c", "f", "m"][Int(supply)])
    }

    for i, request in helped.day().requests {
      player.go_to(helped.plan.arrivals[request.guest])
      _ = player.press("{i + 1}")
    }

    screen = player.press("\r\r")
    expect screen.contains("★★★")
    expect_table_of_last_try(screen, player)
    _ = player.press("n")
  }

  expect player.press("").contains("You earned 36 of 36 stars")
}

test "a new cat is announced" { expect on_day(4).press("").contains("Mochi has moved in") }

test "the forecast follows the guesses and the plan, and gives way to what really happens" {
  var player = first_day()
  expect player.press("\t").contains("Loft     │A O T     │")

  // Guess that Ah-Ma loves cushions, which she doesn't.
  forecast = player.press("bjjbjjhh1c")
  expect forecast.contains("FORECAST") and forecast.contains("guesses are right: 1 of 1.")
  expect player.app.game.tries == 0 and player.app.game.notebook.sightings.is_empty()

  real = player.press("\r\r")
  expect not real.contains("FORECAST") and real.contains("last time: 0 of 1.")
}

// Returns every screen of a day on which Ah-Ma eats a fish at this hour: each turn, the table with
// the cursor at each hour, and why Old Wang missed her at 15:00.
fn screens_of_nap(game: Game, meal: Hour, nap_hours: Int) -> List<Text> {
  var player = Player(game), screens = List<Text>()
  player.fill_in([("1", :sofa, 15)])
  player.app.cursor = Cell { spot: :window, hour: meal }
  _ = player.press("f\r")

  cats = [Taste { loves: [:fish, none, none], nap_hours }, Taste {}, Taste {}]
  player.app.last_try = Outcome(game.day(), player.app.game.plan, copy cats[..])
  while player.app.screen is :watching(_) {
    screens.push(player.press(""))
    _ = player.press(" ")
  }

  for _ in 0..6 { screens.push(player.press("l")) }
  screens.push(player.press("w"))
  screens
}

// A try holds how long each cat would have slept on after closing time, and the proof that the
// screens keep the secret takes the last try as known.
test "a nap that outlasts the day doesn't show how long it is" {
  (game, meal) = (Game(1), each(3, 4, 5))
  expect (screens_of_nap(game, meal, 1) == screens_of_nap(game, meal, 2)) == (meal > 3)
}

test "a solved day counts the wishes of a try that disappoints" {
  var player = first_day()
  pleased = "★★★ You've pleased every guest. Press n to close for the night."
  expect status_on(player.press("{winning_keys}\r\r")) == pleased

  screen = player.press("X\r\r")
  expect screen.lines()[17].ends_with("✗") and shows(screen, "1 try")
  expect status_on(screen) == "★★★ Wishes granted: 0 of 1. Press w to ask why, or n to go on."

  // The cross stays until the café is opened again, and so does the count.
  expect status_on(player.press("1f")) == status_on(screen)
  again = player.press("\r\r")
  expect status_on(again) == pleased and shows(again, "1 try")
}

test "the last day counts them too, and says that n ends the season" {
  var player = on_day(12)
  expect status_on(player.press("oy\r\r"))
    == "☆☆☆ That's the last day! Finish your notebook, then press n to check it."
  expect status_on(player.press("X\r\r"))
    == "☆☆☆ Wishes granted: 0 of 4. Press w to ask why, or n to end the season."
}

test "on a solved day, the forecast has the line under the guests while it's on" {
  var player = first_day()
  expect status_on(player.press("{winning_keys}\r\r\t"))
    == "Wishes granted if your notebook's guesses are right: 0 of 1."
  expect status_on(player.press("\t"))
    == "★★★ You've pleased every guest. Press n to close for the night."
}

// These win a day, spoil its plan in part or in whole, and change what the table shows.
type Whim = owners_plan | unseat(u8) | clear | open | forecast | ask_why | next_day
type Whims = List<Whim> where it.size <= 10

test "what's said under the guests agrees with their marks" (whims: Whims, is_last_day: Bool) {
  set_time_limit(120s)
  var player = on_day(if is_last_day { 12 } else { 2 })
  for whim in [Whim.owners_plan, :open] + whims {
    if whim is :unseat(pick) {
      arrivals = player.app.game.plan.arrivals.values()
      player.app.cursor = arrivals.get(pick % season.most_guests) else continue
    }

    screen = player.press(match whim {
      :owners_plan => "oy"
      :unseat(_) => "x"
      :clear => "X"
      :open => "\r\r"
      :forecast => "\t"
      :ask_why => "w"
      :next_day => "n"
    })

    if player.app.game.is_over { return }
    (guests, said) = (screen.lines()[17..21], status_on(screen).lower_ascii())
    hearts = guests.count(row => row.ends_with("♥"))
    crosses = guests.count(row => row.ends_with("✗"))
    if crosses == 0 { continue }

    expect not said.contains("every guest")
    if whim is not (:ask_why | :next_day) {
      expect said.contains(" {hearts} of {hearts + crosses}.")
      expect player.app.shows_forecast or said.contains("press w")
    }
  }
}
