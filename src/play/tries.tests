// What counts as a try, and what as a repeat.
import /src/cafe { Cell, Spot, Supply, hour_count }
import /src/game { Game }
import /src/guests { Guest }
import /src/record
import /src/screen_checks { shows }
import ./player { expect_table_of_last_try, first_day, repeat_notice, resumed, winning_keys }

test "holding Enter costs one try" {
  var player = first_day()
  expect shows(player.press("c{"\r".repeat(16)}"), "1 try")
  solved = player.press("X{winning_keys}\r\r")
  expect shows(solved, "2 tries") and solved.contains("★★★")
}

test "a plan that's keyed in again in another order costs nothing" {
  var player = first_day()
  expect shows(player.press("cllf\r\r"), "1 try")
  expect shows(player.press("Xfhhc\r\r"), "1 try")
}

test "an earlier plan of the day is told again for nothing, but moving its guest makes it new" {
  var player = first_day()
  _ = player.press("cjh1\r\r")
  first_time = copy player.last_try().hours
  expect shows(player.press("X\r\r"), "2 tries")

  notebook = copy player.app.game.notebook
  expect player.press("1klc\r").contains("11:00  Ah-Ma pads over to the window.")
  again = player.press("\r")
  expect shows(again, "2 tries") and again.contains("Wang✗") and shows(again, repeat_notice)
  expect player.last_try().hours == first_time and player.app.game.notebook == notebook
  expect_table_of_last_try(again, player)

  expect shows(player.press("jjh1\r\r"), "3 tries")
}

test "a repeat is pointed out while it's told, and for as long as the table shows it" {
  var player = first_day()
  expect not shows(player.press("{each("c", winning_keys)}\r"), repeat_notice)
  first_time = player.press("\r")
  expect not shows(first_time, repeat_notice)

  expect shows(player.press("\r"), repeat_notice)
  again = player.press("\r")
  expect shows(again, repeat_notice) and again.replace(" {repeat_notice}", "") == first_time

  // These are a forecast, a changed plan, and a new plan that's being told.
  expect not shows(player.press(each("\t", "m", "m\r")), repeat_notice)
}

test "yesterday's plan is a new one today" {
  screen = first_day().press("\r\r{winning_keys}\r\rn\r\r")
  expect shows(screen, "Day 2 of 12") and shows(screen, "1 try")
}

// There are few of these, so that a plan often comes up again, in any order. The last two win
// day 1.
const entries = [
  (Cell { spot: :window, hour: 0 }, "c"),
  (Cell { spot: :window, hour: 0 }, "f"),
  (Cell { spot: :bookcase, hour: 5 }, "1"),
  (Cell { spot: :sofa, hour: 4 }, "1"),
  (Cell { spot: :sofa, hour: 4 }, "f"),
]

type Entries = List<u8> where it.size <= 3
type Step = open_with(Entries) | open_again | open_with_owners | next_day | resume
type Steps = List<Step> where it.size <= 16

// Returns the supply and the guest in each cell of the table.
fn cells_of(game: Game) -> List<(Supply?, Guest?)> {
  var cells = List<(Supply?, Guest?)>()
  for spot in Spot.all {
    for hour in 0..hour_count {
      cell = Cell { spot, hour }
      seated = game.day().requests.first_where(request => game.plan.has_guest_at(request, cell))
      cells.push((game.plan.supplies.get(cell), seated?.guest))
    }
  }

  cells
}

test "until a day is solved, each different table is one try" (steps: Steps) {
  set_time_limit(120s)
  var player = first_day(), tables = List<List<(Supply?, Guest?)>>(), tries = 0
  for step in steps {
    before = copy player.app.game
    match step {
      :open_with(picks) => {
        _ = player.press("X")
        for pick in picks {
          (cell, key) = entries[pick % entries.size]
          player.app.cursor = cell
          _ = player.press(key)
        }
      }
      :open_again => {}
      :open_with_owners => _ = player.press("oy")
      :next_day => {
        _ = player.press("n")
        if before.is_solved() { (tables, tries) = ([], 0) }
      }
      :resume => player = resumed(record.encode(before))
    }

    if step is not (:next_day | :resume) {
      is_repeat = tables.has(cells_of(player.app.game))
      tables.push(cells_of(player.app.game))
      _ = player.press("\r\r")
      expect player.last_try().was_repeat == is_repeat
      if is_repeat {
        expect player.app.game.stars == before.stars and player.app.game.notebook == before.notebook
      } else if not before.is_solved() {
        tries += 1
      }
    }

    expect player.app.game.tries == tries
  }
}
