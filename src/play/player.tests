// Presses keys in the game's view, and reads its screens. The tests in this folder play through it.
import extra/term_ui as ui
import /src/app { App }
import /src/cafe { Cell, Spot, Supply }
import /src/game { Game }
import /src/games { game_on_day, loaded }
import /src/outcome { Outcome }
import /src/season { DayNumber, Seed }
import /src/view

pub data Player { app: App, session: ui.Session }

pub fn Player.new(take game: Game) -> Player {
  Player { app: App { game }, session: ui.Session.new((80, 24)) }
}

// In café 1, the first day's guest is Old Wang. He wants Ah-Ma, on the bookcase or the sofa, in the
// last two hours.
pub fn first_day() -> Player { Player(Game(1)) }

pub fn on_day(number: DayNumber, cafe_number: Seed = 1) -> Player {
  Player(game_on_day(number, cafe_number))
}

// Both of day 2's guests go without.
pub fn after_two_letdowns() -> Player {
  var player = on_day(2)
  player.fill_in([("f", :sofa, 11), ("1", :sofa, 12), ("m2\r\r", :counter, 15)])
  player
}

pub fn resumed(saved: [u8]) -> Player { Player(loaded(saved)) }

// From the table's first cell, seats Old Wang on the sofa at 15:00, with a fish.
pub const winning_keys = "jjhh1f"

// The same for day 2: a fish and Ah-Hao on the sofa at 12:00, and a cushion and Prof Tsai on the
// counter at 15:00.
pub const second_day_keys = "jjlf1jjlllc2"

// These solve any day with the owner's plan, and go on to the next.
pub const finishing_keys = "oy\r\rn"

pub const shift_tab = "\x1b[Z"
pub const shift_down = "\x1b[1;2B"
pub const ctrl_a = "\x01"

pub const all_keys = [
  "h",
  "j",
  "k",
  "l",
  "c",
  "f",
  "m",
  "1",
  "2",
  "3",
  "4",
  "x",
  "X",
  "\r",
  "\t",
  shift_tab,
  " ",
  "b",
  "?",
  "n",
  "o",
  "y",
  "\x1b[5~",
  finishing_keys,
  "boy",
  "s",
  "w",
]

// Returns the screen after these keys are typed. Every screen that a test reaches has to fit the
// page.
pub fn Player.press(edit self, keys: Str) -> Text {
  @session.send_keys(keys, uses_alt: false)
  frame = @session.render((edit provider) => with ui.View = edit provider { view.show(edit @app) })
  view.expect_to_fit(@app)
  frame.text()
}

pub fn Player.go_to(edit self, cell: Cell) {
  rows = (Int(cell.spot) - Int(@app.cursor.spot)).floor_mod(6)
  _ = @press("j".repeat(rows) + "l".repeat((cell.hour - @app.cursor.hour).floor_mod(6)))
}

// Presses each key in its cell. The hours are as the clock has them.
pub fn Player.fill_in(edit self, cells: [(Str, Spot, Int)]) {
  for (key, spot, time) in cells {
    @go_to(Cell { spot, hour: time - 11 })
    _ = @press(key)
  }
}

// Presses w, and returns what's under the guests, as one line.
pub fn Player.ask_why(edit self) -> Text {
  @press("w").lines()[21..23].join(" ").words().list().join(" ")
}

pub fn Player.last_try(self) -> Outcome { @app.last_try else panic("there's no try to show") }

// Returns the line under the guests.
pub fn status_on(screen: Str) -> Text { screen.lines()[21].trim() }

pub const repeat_notice = "This plan was tried before, and cost nothing."

pub const icons = [(Supply.cushion, "≈≈≈"), (:fish, "><>"), (:cream, `\_/`)]

// Returns the two lines of a cell, which it finds by the table's headings.
fn read_cell(screen: Str, cell: Cell) -> (Text, Text) {
  lines = screen.lines()
  heading = lines[1].cut_text("{11 + cell.hour}:00").0.char_count()
  row = lines.find_where(line => line.starts_with("  {cell.spot.title} ")) else panic("no such row")
  texts = [lines[row], lines[row + 1]].map(line => {
    line.char_list()[heading - 2..heading + 8].map(char => "{char}").join("")
  })

  (texts[0], texts[1])
}

pub fn expect_table_of_last_try(screen: Str, player: Player) {
  (day, tried) = (player.app.game.day(), player.last_try())
  for hour, seats in day.lay_out(tried.plan) {
    for spot in Spot.all {
      cell = Cell { spot, hour }
      (offers, cat) = read_cell(screen, cell)
      expect offers.contains("☼") == seats[Int(spot)].is_sunny
      for (supply, icon) in icons {
        expect offers.contains(icon) == (seats[Int(spot)].supply == supply)
      }

      for request in day.requests {
        expect offers.contains(request.guest.title) == tried.plan.has_guest_at(request, cell)
      }

      expected = if tried.hours[hour].sitter(spot) is some(sitter) {
        face = ["^.^", "^o^", "-.-"][Int(tried.hours[hour].stay_of(sitter).activity)]
        "{face} {sitter.title}"
      } else {
        ""
      }

      expect cat.trim() == expected
    }
  }
}
