// What a reading costs, and what it shows.
import /src/cafe { Cat, Cell }
import /src/golden
import /src/guess { Blank }
import /src/reading { Reading }
import /src/screen_checks { shows }
import /src/taste { Taste }
import ./player {
  Player, ctrl_a, first_day, on_day, repeat_notice, resumed, second_day_keys, shift_down, shift_tab,
  winning_keys,
}

const owed_notice = "A star is owed for a reading."
const paid_notice = "A star went to the reading."

fn Player.has_reading(self) -> Bool { @app.game.reading is not none }

fn Player.win_second_day(edit self) -> Text {
  @go_to(Cell { spot: :window, hour: 0 })
  @press("{second_day_keys}\r\r")
}

test "any key but y declines a reading, and changes nothing" {
  var player = first_day()
  (page, app) = (player.press("\r\rb"), copy player.app)
  expect shows(player.press("o"), "Day 1 will pay one star for it. (y/n)")

  key = each("n", "Y", "o", "s", "j", "b", "q", "\t", "\r", shift_tab, shift_down, ctrl_a)
  expect player.press(key) == page and player.app == app
}

test "a reading costs today one star, is no try, and ends with the day" {
  var player = first_day()
  _ = player.press("boy")
  game = copy player.app.game
  again = player.press("o")
  expect shows(again, "You already have a reading.") and not again.contains("(y/n)")
  expect not player.press(each("y", shift_tab)).contains("already") and player.app.game == game

  expect shows(player.press("b"), owed_notice)
  expect not player.press("{winning_keys}\r").contains("reading")
  solved = player.press("\r")
  expect shows(solved, "1 try") and shows(solved, "★★☆") and shows(solved, paid_notice)
  expect not shows(solved, owed_notice) and player.has_reading()

  // Neither a repeat nor the owner's plan hides why.
  repeated = player.press("\r\r")
  expect shows(repeated, repeat_notice) and shows(repeated, paid_notice)
  expect shows(player.press("oy"), paid_notice)

  expect not player.press("n").contains("reading") and not player.has_reading()
  expect shows(player.win_second_day(), "★ 5")
}

// These open with an empty table, then with a cushion on the window at 11:00, and then win.
const three_tries = "\r\rc\r\rx{winning_keys}\r\r"

test "a reading takes one of the two stars for three tries" {
  solved = first_day().press("boyb{three_tries}")
  expect shows(solved, "3 tries") and shows(solved, "★☆☆") and shows(solved, paid_notice)
}

test "a reading that's taken after the day is solved leaves it its stars" {
  var player = first_day()
  solved = player.press(three_tries)
  expect shows(solved, "3 tries") and shows(solved, "★★☆") and not solved.contains("reading")
  owing = player.press("boyb")
  expect shows(owing, "★★☆") and shows(owing, owed_notice)
}

test "a reading is paid for by a day that has no star to give" {
  var player = first_day()
  (keys, stars, total) = each(
    ("c\r\rxlc\r\rxlc\r\rxlc\r\rxhhh{winning_keys}\r\r", "★☆☆", "★ 4"),
    ("oy\r\r", "☆☆☆", "★ 3"),
  )
  solved = player.press("boyb{keys}")
  expect shows(solved, stars) and not solved.contains("reading")
  expect shows(solved, if stars == "★☆☆" { "5 tries" } else { "1 try" })
  _ = player.press("n")
  expect not player.has_reading() and shows(player.win_second_day(), total)
}

test "a reading is offered as free only once day 12 is solved" {
  var player = on_day(12)
  expect shows(player.press("bo"), "Day 12 will pay one star for it.")
  expect shows(player.press("nboy\r\rbo"), "It's free now.")
  expect not player.press("yb").contains("reading") and player.has_reading()
}

// Returns the marks beside the blanks' titles.
fn marks_on(page: Str) -> Text {
  page.lines()[2].words().filter(word => word is "●" | "○").join("")
}

// Returns the guesses, with a cross before each that's ruled out.
fn guesses_on(page: Str) -> Text {
  page.lines()[3].replace("[", " ").replace("]", " ").words().list().join(" ")
}

fn possible_on(page: Str) -> Text { page.lines()[5].trim().trim_prefix("Possible: ") }

test "a page shows nothing of a reading until one is taken, or after it ends" {
  page = first_day().press(each("b", "\r\rbo", "\r\rbon", "boyb{winning_keys}\r\rnb\t"))
  for sign in ["●", "○", "settled", "Possible", "ruled out"] { expect not page.contains(sign) }
  expect not guesses_on(page).contains("✗")
}

test "before any try, a reading shows what the rules alone allow" {
  var player = first_day()
  ah_ma = player.press("boy")
  expect shows(ah_ma, "2 of 7 settled") and marks_on(ah_ma) == "○○○○●●○"
  expect possible_on(ah_ma) == "sun, cushion, fish, cream"
  expect guesses_on(ah_ma) == "- - - - - no 1 hour"
  for meaning in ["● settled:", "○ open:", "✗ yours is ruled out"] { expect shows(ah_ma, meaning) }

  oolong = player.press("\tllll")
  expect shows(oolong, "0 of 7 settled") and possible_on(oolong) == "none, Ah-Ma"
}

test "a reading marks each guess that's ruled out, as the guesses change" {
  var player = first_day()
  oolong = player.press("\r\rboy\tlll")
  expect shows(oolong, "2 of 7 settled") and marks_on(oolong) == "○○○●●○○"
  expect possible_on(oolong) == "Window" and guesses_on(oolong) == "- - - - ✗- no 1 hour"
  expect guesses_on(player.press("j")) == "- - - Window ✗- no 1 hour"
  expect guesses_on(player.press("j")) == "- - - ✗Bookcase ✗- no 1 hour"
  expect guesses_on(player.press("j")) == "- - - ✗Sofa ✗- no 1 hour"
  expect possible_on(player.press("l")) == "Ah-Ma"
  expect guesses_on(player.press("j")) == "- - - ✗Sofa Ah-Ma no 1 hour"
}

test "a reading keeps up with each try" {
  var player = first_day()
  expect guesses_on(player.press("\r\rboyj")) == "sun - - - - no 1 hour"
  solved = player.press("b{winning_keys}\r\r")
  expect shows(solved, "2 tries") and shows(solved, "★★☆")
  expect guesses_on(player.press("b")) == "✗sun - - - - no 1 hour"
  expect ["", "l", "l", "l", "lll"].map(keys => possible_on(player.press(keys))) == [
    "cushion, fish, cream",
    "sun, cushion, fish, cream",
    "sun, cushion, cream",
    "Window, Bookcase, Sofa, Tatami, Counter, Balcony",
    "1 hour, 2 hours",
  ]
}

test "a reading covers a cat that moves in on the day that pays" {
  var player = on_day(3)
  mochi = player.press("oy\r\rboybnb{shift_tab}llll")
  expect mochi.contains("[Mochi]") and possible_on(mochi) == "none, Ah-Ma, Oolong, Taro"
}

test "the owner's twelve plans leave some blanks open" {
  var player = on_day(12)
  _ = player.press("oy\r\rboy{shift_tab}")
  for settled in [7, 4, 4, 4, 3] { expect shows(player.press("\t"), "{settled} of 7 settled") }
  expect possible_on(player.press("llll")) == "none, Oolong"
}

test "a reading leaves a long page its counts and its twelve sightings" {
  set_time_limit(120s)
  var player = resumed(golden.forty_a_day)
  before = player.press("b\t\t")
  during = player.press("oy")
  expect shows(during, "of 7 settled") and during.lines()[6..23] == before.lines()[6..23]
  expect during.lines()[4] == before.lines()[4]
}

test "a page shows just what the reading says, whatever the guess" (guess: Taste, cat: Cat) {
  set_time_limit(120s)
  var player = first_day()
  player.app.game.set_guess(cat, guess)
  player.app.bookmark.cat = cat
  _ = player.press("\r\rbo")
  reading = Reading(player.app.game.notebook, cat)
  page = player.press("y")
  possible = Blank.all.map(blank => reading.entries(blank))
  expect marks_on(page) == possible.map(each => if each.size == 1 { "●" } else { "○" }).join("")
  expect shows(page, "{possible.count(each => each.size == 1)} of 7 settled")
  expect guesses_on(page)
    == Blank.all
      .map(blank => {
        text = blank.text(guess)
        is_unfilled = text == "-" and blank != :rival
        if is_unfilled or possible[Int(blank)].has(blank.entry(guess)) { text } else { "✗{text}" }
      })
      .join(" ")
  expect player.app.game.notebook.guesses[Int(cat)] == guess
}

test "outside a reading, s only says that it needs one" {
  var player = first_day()
  page = player.press(each("b", "\r\rb\t"))
  game = copy player.app.game
  expect shows(player.press("s"), "That needs a reading.") and player.app.game == game
  expect player.press("on") == page and player.app.game == game
}

test "s writes the settled entries, and leaves open blanks and other cats alone" {
  var player = first_day()
  expect guesses_on(player.press("\r\rboy\tllljjjhhhjjjj")) == "cream - - ✗Sofa ✗- no 1 hour"
  expect guesses_on(player.press("s")) == "cream - - Window Ah-Ma no 1 hour"
  expect player.app.game.notebook.guesses.count(guess => guess != Taste {}) == 1

  expect possible_on(player.press("\tlll")) == "Sofa" and possible_on(player.press("l")) == "Ah-Ma"
  expect guesses_on(player.press("")) == "- - - - ✗- no 1 hour"
}

test "s can fill in a whole page, and turns back to its first sheet" {
  var player = on_day(12)
  expect player.press("oy\r\rboyllllljlj ").contains("Sheet 2 of")
  page = player.press("s")
  expect guesses_on(page) == "fish cream sun Window - no 1 hour" and page.contains("Sheet 1 of")
}
