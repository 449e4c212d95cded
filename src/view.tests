import system
import ./cafe { Cat, Hour, Seats, Spot }
import ./day { run_day }
import ./golden
import ./guess { Blank }
import ./notebook { Sighting }
import ./play/player {
  Player, all_keys, icons, repeat_notice, finishing_keys, first_day, on_day, resumed,
  second_day_keys, status_on, winning_keys,
}
import ./reading { Reading }
import ./screen_checks { drawn_whole, shows }
import ./season
import ./seating { Seating }
import ./taste { Lure, Taste }

pub fn expect_to_fit(app: App) { _ = drawn_whole((edit page) => draw_screen(edit page, app)) }

test "a small terminal is told what the game needs, and a large one has it in the middle" {
  var player = first_day()
  player.session.resize(each((79, 24), (80, 23)))
  expect player.press("").contains("80 columns by 24 rows")
  player.session.resize((100, 30))
  expect player.press("").lines()[3].starts_with("{" ".repeat(11)}Where the Cats Settle")
}

test "a narrow terminal is told the whole of both numbers" {
  var player = first_day()
  for columns in 2..80 {
    player.session.resize((columns, 24))
    notice = player.press("")
    expect shows(notice, "80") and shows(notice, "24")
  }
}

test "a terminal with no room at all doesn't stop the game" {
  var player = first_day()
  player.session.resize((each(0, 1), each(0, 1)))
  _ = player.press("")
  player.session.resize((80, 24))
  expect player.press("").contains("Day 1 of 12")
}

test "pressing Enter at the notice on a small terminal costs no stars" {
  var player = first_day()
  player.session.resize((80, 23))
  expect player.press("\r\r\r\r").contains("need more room")
  player.session.resize((80, 24))
  expect player.press("{winning_keys}\r\r").contains("★★★")
}

fn expect_counts(page: Str, counts: Str) {
  for count in counts.split_text(", ") { expect shows(page, count) }
}

test "the notebook starts empty" {
  page = first_day().press("b")
  expect page.contains("Nothing yet")
  expect_counts(page, "sun 0/0, cushion 0/0, fish 0/0, cream 0/0, lap 0/0")
}

test "the notebook shows what a cat chose from, and where the guess would have sent it" {
  var player = first_day()
  page = player.press("jjcllmll1f\r\rbj")
  expect page.contains("sun 3/4  cushion 0/1  fish 1/1  cream 1/1  lap 1/1")
  expect page.contains(
    "✗   1  15:00      ·        ·    [  ><> ☺]    ·    ?☼           ·           ate"
  )
  expect page.contains("Your guess explains 2 of 4.")

  // Guess that she loves fish, then cream, and then the sun.
  expect player.press("jjljjjjlj").contains("Your guess explains 4 of 4.")
  expect player.press("\t").contains("[Oolong]✗") and player.press("\x1b[Z").contains("[Ah-Ma]  ")
  expect player.press("b").contains("Day 1 of 12")
}

test "a long page is turned a sheet at a time" {
  var player = on_day(8)
  expect player.press("b").contains("Sheet 1 of 2") and player.press(" ").contains("Sheet 2 of 2")
  expect player.press(each(" ", "j", "\x1b[5~")).contains("Sheet 1 of 2")
}

test "the notebook's counts are whole after four tries a day" {
  set_time_limit(120s)
  var player = resumed(golden.four_a_day)
  expect_counts(player.press("b"), "sun 104/137, cushion 55/55, fish 2/41, cream 17/46, lap 27/105")
  expect_counts(player.press("\t"), "sun 6/56, cushion 4/5, fish 31/40, cream 22/28, lap 19/89")
}

test "the notebook's counts are whole after forty tries a day" {
  set_time_limit(120s)
  var player = resumed(golden.forty_a_day)
  expect_counts(
    player.press("b"),
    "sun 151/713, cushion 352/352, fish 197/324, cream 203/290, lap 170/668",
  )
  expect_counts(
    player.press("\t\t\t"),
    "sun 418/685, cushion 8/26, fish 17/22, cream 12/16, lap 437/736",
  )
}

// `headings` is the line with the names of the spots.
fn expect_row_of(seen: Sighting, guess: Taste, row: Str, headings: Str) {
  mark = if seen.fits(guess) { "✓" } else { "✗" }
  expect row.words().list()[..3] == [mark, "{seen.day}", "{11 + seen.hour}:00"]

  place = if seen.place is :spot(spot) { spot.title } else { "Loft" }
  expect row.cut('[').0.char_count() + 1 == headings.cut_text(place).0.char_count()

  chars = row.pad_end(200).char_list()
  for spot in Spot.all {
    column = headings.cut_text(spot.title).0.char_count()
    shown = chars[column..column + 7].map(char => "{char}").join("")
    seat = seen.scene.seats[Int(spot)]
    if seen.scene.taken.find(spot) is some(sitter) {
      expect shown.trim() == Cat.all[sitter].title
    } else {
      expect shown.contains("☼") == seat.is_sunny and shown.contains("☺") == seat.has_guest
      for (supply, icon) in icons { expect shown.contains(icon) == (seat.supply == supply) }
    }
  }

  nap = if seen.slept is some(hours) { "{hours}h" } else if seen.did_eat { "ate" } else { "" }
  expect chars[76..80].map(char => "{char}").join("").trim() == nap
}

test "every row of a season's notebook says what was seen" {
  set_time_limit(120s)
  var player = resumed(golden.four_a_day)
  _ = player.press("b")
  notebook = copy player.app.game.notebook
  for cat in Cat.all {
    for sheet in notebook.page(cat).chunks(12) {
      screen = player.press("")
      lines = screen.lines()
      for i, seen in sheet {
        expect_row_of(seen, notebook.guesses[Int(cat)], lines[9 + i], lines[8])
      }

      _ = player.press(" ")
    }

    _ = player.press("\t")
  }
}

test "the last of many sheets has its whole number, and a full one has twelve sightings" {
  set_time_limit(120s)
  var player = resumed(golden.forty_a_day)
  first = player.press("b\t\t")
  expect first.lines().count(line => line.contains(":00")) == 12
  last = player.press("\x1b[5~")
  expect shows(last, "Sheet 131 of 131") and shows(last, "Your guess explains 454 of 1571.")
}

// A hand-made file may hold a guess that no keys could, such as a cat that's its own rival.
test "any guess can be shown, forecast from and changed" (guess: Taste, cat: Cat) {
  set_time_limit(120s)
  var player = first_day()
  player.app.game.set_guess(cat, guess)
  for keys in ["\r\r\t", "b", "\t", "\t", "lllljj", "\t", "lllljj", "\t", "lllljj", "b"] {
    _ = player.press(keys)
  }

  expect player.press("").contains("FORECAST")
}

test "the help has three pages, and leads back to the table" {
  var player = first_day()
  expect player.press("?").contains("even Ah-Ma will move a sleeping cat.")
  expect player.press("x").contains("Keys and symbols")

  // The page is whole even while its last line but one says that saving fails.
  player.app.save_failure = "the disk is full"
  readings = player.press("x").words().list().join(" ")
  for part in ["ask for a reading", "Each cat is judged alone.", "lasts to the end."] {
    expect readings.contains(part)
  }

  expect player.press("x").contains("Day 1")
}

test "the rules say what counts as a try" {
  expect first_day().press("?").contains("Only a new plan counts as a try.")
}

// Returns the first page of the help below the café's number, as one line.
fn rules_of(game: Game) -> Text {
  Player(game).press("?").lines()[3..].join(" ").words().list().join(" ")
}

test "the rules say that a junior may have a rival, even in a café where none does" {
  set_time_limit(120s)
  rules = rules_of(Game(18))
  expect rules.contains("Any junior may have a senior rival, and won't settle next to it.")
  expect rules.contains("will move a sleeping cat. Their tastes never change")
  expect rules == rules_of(Game(1))

  var player = Player(Game(18))
  _ = player.press(finishing_keys.repeat(12))
  tastes = player.app.game.revealed_tastes() else panic("the season isn't over")
  expect tastes.all(taste => taste.rival is none)
}

test "quitting and asking the owner both need a y" {
  var player = first_day()
  expect player.press("q").contains("Quit?") and not player.press("n").contains("Quit?")
  _ = player.press("o\r")
  expect not player.session.has_quit() and not player.app.game.had_help

  expect player.press("oy\r\r").contains("☆☆☆ You've pleased every guest")
  _ = player.press("qy")
  expect player.session.has_quit()
}

test "any reason that a save can fail for is shown whole" {
  var player = first_day()
  for reason in system.FsError.all {
    player.app.save_failure = "{reason}"
    expect shows(player.press(""), "can't save: {reason}")
  }
}

test "the season ends by setting the guesses beside the truth" {
  var player = on_day(12)
  expect player.press("oy\r\r").contains("That's the last day!")
  ending = player.press("bjjjljbn")
  expect ending.contains("You earned 0 of 36 stars") and ending.contains("had 9 of 35 right")
  expect ending.contains("Ah-Ma   fish        cream     sun       Window    -         no ")
  expect ending.contains("\n                     ✗ sun     ✗ -       ✗ -\n")

  expect player.press("c\r") == ending and not player.session.has_quit()
  _ = player.press("q")
  expect player.session.has_quit()
}

test "the longest café number is whole, from the rules to the ending" {
  set_time_limit(120s)
  seed = Int.max_value()
  var player = Player(Game(seed))
  expect shows(player.press("?"), "Café no. {seed}")
  _ = player.press("   ")
  for number in 1..=12 {
    expect shows(player.press(""), "Day {number} of 12")
    for keys in ["oy\t", "\r", "\r", "b", "bn"] { _ = player.press(keys) }
  }

  expect shows(player.press(""), "You earned 0 of 36 stars at café no. {seed}.")
}

type Presses = List<u8> where it.size <= 60

test "no keys break the screen, or make a plan that can't be carried out" (presses: Presses) {
  set_time_limit(120s)
  var player = first_day()
  for press in presses {
    _ = player.press(all_keys[press % all_keys.size])
    expect player.app.game.day().refusal(player.app.game.plan) is none
  }
}

type SmallSize { columns: Int where 0 <= it <= 100, rows: Int where 0 <= it <= 30 }
  where columns < 80 or rows < 24

type FewPresses = List<u8> where it.size <= 12

test "no key and no timer changes anything while the terminal is too small" (
  before: FewPresses,
  unseen: FewPresses,
  size: SmallSize,
) {
  set_time_limit(120s)
  var player = first_day()
  for press in before { _ = player.press(all_keys[press % all_keys.size]) }

  app = copy player.app
  player.session.resize((size.columns, size.rows))
  _ = player.press("")  // The real loop draws as soon as the size changes.
  for press in unseen {
    player.session.advance(1s)
    _ = player.press(all_keys[press % all_keys.size])
    expect player.app == app
  }
}

const owed_notice = "A star is owed for a reading."
const paid_notice = "A star went to the reading."

fn Player.has_reading(self) -> Bool { @app.game.reading is not none }

fn Player.win_second_day(edit self) -> Text {
  @go_to(Cell { spot: :window, hour: 0 })
  @press("{second_day_keys}\r\r")
}

test "any key but y declines a reading, and changes nothing" {
  var player = first_day()
  (page, app) = (player.press("\r\rb"), copy player.app)
  expect shows(player.press("o"), "Day 1 will pay one star for it. (y/n)")

  // The last three are Shift-Tab, Shift-Down and Ctrl-A.
  key = each("n", "Y", "o", "s", "j", "b", "q", "\t", "\r", "\x1b[Z", "\x1b[1;2B", "\x01")
  expect player.press(key) == page and player.app == app
}

test "a reading costs today one star, is no try, and ends with the day" {
  var player = first_day()
  _ = player.press("boy")
  game = copy player.app.game
  again = player.press("o")
  expect shows(again, "You already have a reading.") and not again.contains("(y/n)")
  expect not player.press(each("y", "\x1b[Z")).contains("already") and player.app.game == game

  expect shows(player.press("b"), owed_notice)
  expect not player.press("{winning_keys}\r").contains("reading")
  solved = player.press("\r")
  expect shows(solved, "1 try") and shows(solved, "★★☆") and shows(solved, paid_notice)
  expect not shows(solved, owed_notice) and player.has_reading()

  // Neither a repeat nor the owner's plan hides why.
  repeated = player.press("\r\r")
  expect shows(repeated, repeat_notice) and shows(repeated, paid_notice)
  expect shows(player.press("oy"), paid_notice)

  expect not player.press("n").contains("reading") and not player.has_reading()
  expect shows(player.win_second_day(), "★ 5")
}

test "a reading is paid for by a day that has no star to give" {
  var player = first_day()
  (keys, stars, total) = each(
    ("c\r\rxlc\r\rxlc\r\rxlc\r\rxhhh{winning_keys}\r\r", "★☆☆", "★ 4"),
    ("oy\r\r", "☆☆☆", "★ 3"),
  )
  solved = player.press("boyb{keys}")
  expect shows(solved, stars) and not solved.contains("reading")
  expect shows(solved, if stars == "★☆☆" { "5 tries" } else { "1 try" })
  _ = player.press("n")
  expect not player.has_reading() and shows(player.win_second_day(), total)
}

test "a reading is offered as free only once day 12 is solved" {
  var player = on_day(12)
  expect shows(player.press("bo"), "Day 12 will pay one star for it.")
  expect shows(player.press("nboy\r\rbo"), "It's free now.")
  expect not player.press("yb").contains("reading") and player.has_reading()
}

// Returns the marks beside the blanks' titles.
fn marks_on(page: Str) -> Text {
  page.lines()[2].words().filter(word => word is "●" | "○").join("")
}

// Returns the guesses, with a cross before each that's ruled out.
fn guesses_on(page: Str) -> Text {
  page.lines()[3].replace("[", " ").replace("]", " ").words().list().join(" ")
}

fn possible_on(page: Str) -> Text { page.lines()[5].trim().trim_prefix("Possible: ") }

test "a page shows nothing of a reading until one is taken, or after it ends" {
  page = first_day().press(each("b", "\r\rbo", "\r\rbon", "boyb{winning_keys}\r\rnb\t"))
  for sign in ["●", "○", "settled", "Possible", "ruled out"] { expect not page.contains(sign) }
  expect not guesses_on(page).contains("✗")
}

test "before any try, a reading shows what the rules alone allow" {
  var player = first_day()
  ah_ma = player.press("boy")
  expect shows(ah_ma, "2 of 7 settled") and marks_on(ah_ma) == "○○○○●●○"
  expect possible_on(ah_ma) == "sun, cushion, fish, cream"
  expect guesses_on(ah_ma) == "- - - - - no 1 hour"
  for meaning in ["● settled:", "○ open:", "✗ yours is ruled out"] { expect shows(ah_ma, meaning) }

  oolong = player.press("\tllll")
  expect shows(oolong, "0 of 7 settled") and possible_on(oolong) == "none, Ah-Ma"
}

test "a reading marks each guess that's ruled out, as the guesses change" {
  var player = first_day()
  oolong = player.press("\r\rboy\tlll")
  expect shows(oolong, "2 of 7 settled") and marks_on(oolong) == "○○○●●○○"
  expect possible_on(oolong) == "Window" and guesses_on(oolong) == "- - - - ✗- no 1 hour"
  expect guesses_on(player.press("j")) == "- - - Window ✗- no 1 hour"
  expect guesses_on(player.press("j")) == "- - - ✗Bookcase ✗- no 1 hour"
  expect guesses_on(player.press("j")) == "- - - ✗Sofa ✗- no 1 hour"
  expect possible_on(player.press("l")) == "Ah-Ma"
  expect guesses_on(player.press("j")) == "- - - ✗Sofa Ah-Ma no 1 hour"
}

test "a reading keeps up with each try" {
  var player = first_day()
  expect guesses_on(player.press("\r\rboyj")) == "sun - - - - no 1 hour"
  solved = player.press("b{winning_keys}\r\r")
  expect shows(solved, "2 tries") and shows(solved, "★★☆")
  expect guesses_on(player.press("b")) == "✗sun - - - - no 1 hour"
  expect ["", "l", "l", "l", "lll"].map(keys => possible_on(player.press(keys))) == [
    "cushion, fish, cream",
    "sun, cushion, fish, cream",
    "sun, cushion, cream",
    "Window, Bookcase, Sofa, Tatami, Counter, Balcony",
    "1 hour, 2 hours",
  ]
}

test "a reading covers a cat that moves in on the day that pays" {
  var player = on_day(3)
  mochi = player.press("oy\r\rboybnb\x1b[Zllll")
  expect mochi.contains("[Mochi]") and possible_on(mochi) == "none, Ah-Ma, Oolong, Taro"
}

test "the owner's twelve plans leave some blanks open" {
  var player = on_day(12)
  _ = player.press("oy\r\rboy\x1b[Z")
  for settled in [7, 4, 4, 4, 3] { expect shows(player.press("\t"), "{settled} of 7 settled") }
  expect possible_on(player.press("llll")) == "none, Oolong"
}

test "a reading leaves a long page its counts and its twelve sightings" {
  set_time_limit(120s)
  var player = resumed(golden.forty_a_day)
  before = player.press("b\t\t")
  during = player.press("oy")
  expect shows(during, "of 7 settled") and during.lines()[6..23] == before.lines()[6..23]
  expect during.lines()[4] == before.lines()[4]
}

test "a page shows just what the reading says, whatever the guess" (guess: Taste, cat: Cat) {
  set_time_limit(120s)
  var player = first_day()
  player.app.game.set_guess(cat, guess)
  player.app.bookmark.cat = cat
  _ = player.press("\r\rbo")
  reading = Reading(player.app.game.notebook, cat)
  page = player.press("y")
  possible = Blank.all.map(blank => reading.entries(blank))
  expect marks_on(page) == possible.map(each => if each.size == 1 { "●" } else { "○" }).join("")
  expect shows(page, "{possible.count(each => each.size == 1)} of 7 settled")
  expect guesses_on(page)
    == Blank.all
      .map(blank => {
        text = blank.text(guess)
        is_unfilled = text == "-" and blank != :rival
        if is_unfilled or possible[Int(blank)].has(blank.entry(guess)) { text } else { "✗{text}" }
      })
      .join(" ")
  expect player.app.game.notebook.guesses[Int(cat)] == guess
}

test "outside a reading, s only says that it needs one" {
  var player = first_day()
  page = player.press(each("b", "\r\rb\t"))
  game = copy player.app.game
  expect shows(player.press("s"), "That needs a reading.") and player.app.game == game
  expect player.press("on") == page and player.app.game == game
}

test "s writes the settled entries, and leaves open blanks and other cats alone" {
  var player = first_day()
  expect guesses_on(player.press("\r\rboy\tllljjjhhhjjjj")) == "cream - - ✗Sofa ✗- no 1 hour"
  expect guesses_on(player.press("s")) == "cream - - Window Ah-Ma no 1 hour"
  expect player.app.game.notebook.guesses.count(guess => guess != Taste {}) == 1

  expect possible_on(player.press("\tlll")) == "Sofa" and possible_on(player.press("l")) == "Ah-Ma"
  expect guesses_on(player.press("")) == "- - - - ✗- no 1 hour"
}

test "s can fill in a whole page, and turns back to its first sheet" {
  var player = on_day(12)
  expect player.press("oy\r\rboyllllljlj ").contains("Sheet 2 of")
  page = player.press("s")
  expect guesses_on(page) == "fish cream sun Window - no 1 hour" and page.contains("Sheet 1 of")
}

test "the ending tells a guess that was still possible from one that's plainly wrong" {
  var player = on_day(12)
  ending = player.press("oy\r\rb{each("", "oy")}\t\tjjjljjjjjljjjjbn")
  expect shows(ending, "had 9 of 35 right. Your sightings couldn't rule out 3 more.")
  expect shows(ending, "? wrong, but still possible")

  // These are the lines under Ah-Ma, Oolong, Taro, Mochi and Boba.
  expect [6, 9, 12, 15, 18].map(row => ending.lines()[row].trim()) == [
    "✗ -         ✗ -       ✗ -       ✗ -",
    "✗ -         ✗ -       ✗ -       ✗ -       ✗ -",
    "? fish      ? lap               ✗ -       ✗ -                 ✗ 1 hour",
    "✗ -         ✗ -       ✗ -       ✗ -       ✗ -       ✗ no",
    "✗ -         ✗ -       ✗ -       ✗ -       ? -                 ✗ 1 hour",
  ]
}

test "there's nothing to explain before a try, and then a guest who was left out" {
  var player = first_day()
  expect player.ask_why().starts_with("There's nothing to explain yet.")
  _ = player.press("\r\r")
  expect player.ask_why() == "Old Wang wasn't seated." and shows(player.press(""), "1 try")
}

test "w explains the try as it was played, whatever the plan is now" {
  var player = first_day()
  player.fill_in([("f", :window, 14), ("1\r\r", :sofa, 15)])
  asleep = "Old Wang: at 15:00 Ah-Ma was asleep on the Window."
  expect player.ask_why() == asleep
  player.fill_in([("1", :sofa, 16)])
  expect player.ask_why() == asleep

  player.fill_in([("Xf1\r\r", :sofa, 15)])
  expect shows(player.press(""), "2 tries") and shows(player.press(""), "★★★")
  expect player.ask_why() == "Every guest was pleased."
  _ = player.press("n")
  expect player.ask_why() == words.nothing_to_explain
}

// Both of day 2's guests go without.
fn after_two_letdowns() -> Player {
  var player = on_day(2)
  player.fill_in([("f", :sofa, 11), ("1", :sofa, 12), ("m2\r\r", :counter, 15)])
  player
}

const about_hao = "Ah-Hao: at 12:00 Ah-Ma was there, but asleep."
const about_tsai = "Prof Tsai: at 15:00 Ah-Ma had the Counter, and Oolong went to the Window."

test "each w takes the next guest and goes round, until another key starts it again" {
  var player = after_two_letdowns()
  for answer in [about_hao, about_tsai, about_hao] { expect player.ask_why() == answer }
  expect not player.press("\x1b[C").contains("Ah-Hao:") and player.app.cursor.hour == 5
  expect player.ask_why() == about_hao
}

test "asking changes nothing, and the next key does just what it would have done" {
  // The last three are a key with no job, Shift-Down and Ctrl-A.
  key = each(each(all_keys.filter(other => other != "w")), "z", "\x1b[1;2B", "\x01")
  var curious = after_two_letdowns(), other = after_two_letdowns()
  _ = curious.press("www")
  expect curious.press(key) == other.press(key) and curious.app == other.app
}

test "w does nothing while a try is told or in the notebook, and only declines a question" {
  var player = after_two_letdowns()
  (keys, question) = each(("\r", ""), ("b", ""), ("", "q"), ("", "o"), ("b", "o"))
  (screen, app) = (player.press(keys), copy player.app)
  expect player.press("{question}w") == screen and player.app == app
}

test "w explains a try that disappoints after the day is solved" {
  var player = first_day()
  _ = player.press("{winning_keys}\r\rX\r\r")
  expect player.ask_why() == "Old Wang wasn't seated."
}

test "a cat that left for a fish is blamed, and not the junior that took its place" {
  var player = first_day()
  player.fill_in([("f", :balcony, 15), ("1\r\r", :sofa, 15)])
  expect player.last_try().hours[4].sitter(:sofa) == :taro
  answer = "Old Wang: at 15:00 Ah-Ma went to the Balcony and ate the fish."
  expect player.ask_why() == answer

  // The fish was there in the try, wherever it is now.
  _ = player.press("X")
  expect player.ask_why() == answer
}

test "a try says that a cat ate the cream" {
  var player = first_day()
  player.fill_in([("m", :balcony, 15), ("1\r\r", :sofa, 15)])
  expect player.ask_why() == "Old Wang: at 15:00 Ah-Ma went to the Balcony and ate the cream."
}

test "a long visit is explained at the hour that went wrong" {
  var player = on_day(5)
  player.fill_in([("m3", :tatami, 12), ("f", :window, 14), ("2\r\r", :tatami, 13)])
  expect player.ask_why() == "Ms Su wasn't seated."
  expect player.ask_why() == "Little Mei: at 14:00 Ah-Ma went to the Window and ate the fish."
  expect player.ask_why()
    == "Dr Chen: at 12:00 Ah-Ma was on the Tatami, and this guest is allergic."
}

// Ah-Ma loves the sun, and fish more, but one try doesn't show that.
test "w says what a place had, if the try doesn't show what drew the cat" {
  var player = first_day()
  (key, offers) = each(("", "the sun"), ("c", "the sun and a cushion"), ("f", "the sun and a fish"))
  player.fill_in([(key, :counter, 15), ("1\r\r", :sofa, 15)])
  expect player.ask_why() == "Old Wang: at 15:00 Ah-Ma went to the Counter, which had {offers}."
}

// Oolong loves cushions, but its rival, Ah-Ma, is on the window until a fish draws her off.
test "a try gives no reason for the loft when a rival kept the cat away" {
  var player = on_day(3)
  player.fill_in([("c2\r\r", :bookcase, 15)])
  expect player.ask_why() == "Old Wang wasn't seated."
  expect player.ask_why() == "Ah-Hao: at 15:00 Oolong went to the loft."

  player.fill_in([("f\r\r", :counter, 15)])
  expect player.ask_why() == "Old Wang wasn't seated."
  expect player.ask_why() == "Ah-Hao: at 15:00 Oolong was there, but just sitting."
}

// This Oolong loves the sun, and the sunny balcony is its haunt.
test "a try gives no reason for the loft when shyness kept the cat away" {
  var player = on_day(4, cafe_number: 9)
  player.fill_in([("f", :window, 16), ("2\r\r", :balcony, 16)])
  expect player.ask_why() == "Ms Su wasn't seated."
  expect player.ask_why() == "Nurse Yeh: at 16:00 Oolong went to the loft."
}

test "a try gives no reason for the loft when no spot had anything, though a forecast does" {
  var player = on_day(2)
  player.fill_in([("2\r\r", :tatami, 14)])
  expect player.ask_why() == "Ah-Hao wasn't seated."
  expect player.ask_why() == "Prof Tsai: at 14:00 Oolong went to the loft."

  _ = player.press("\t")
  expect player.ask_why() == "Ah-Hao isn't seated."
  expect player.ask_why()
    == "Prof Tsai: at 14:00 Oolong would go to the loft, as the Tatami isn't to its liking."
}

test "a try says who had the spot of a cat that went to the loft" {
  var player = on_day(3)
  player.fill_in([("f2\r\r", :bookcase, 15)])
  expect player.ask_why() == "Old Wang wasn't seated."
  expect player.ask_why() == "Ah-Hao: at 15:00 Ah-Ma had the Bookcase, and Oolong went to the loft."
}

test "a forecast is explained while it's on, and costs no try" {
  var player = first_day()
  _ = player.press("bjjjb")
  player.fill_in([("f", :balcony, 15), ("1\t", :sofa, 15)])
  expect player.ask_why() == "Old Wang: at 15:00 Ah-Ma would go to the Balcony, for the fish."
  _ = player.press("\t")
  expect player.ask_why() == words.nothing_to_explain and player.app.game.tries == 0
}

test "a forecast is explained by the guesses, right or wrong, and the last try without them" {
  var player = first_day()
  player.fill_in([("c", :counter, 15), ("1\r\r\t", :sofa, 15)])
  expect player.ask_why()
    == "Old Wang: at 15:00 Ah-Ma would go to the loft, as the Sofa isn't to its liking."

  // Guess that Ah-Ma loves cushions, which she doesn't.
  _ = player.press("bjjb")
  expect player.ask_why() == "Old Wang: at 15:00 Ah-Ma would go to the Counter, for the cushion."
  player.fill_in([("x", :counter, 15), ("c", :sofa, 15)])
  expect player.ask_why() == "Every guest would be pleased."
  _ = player.press("1")
  expect player.ask_why() == "Old Wang isn't seated."
  _ = player.press("\t")
  expect player.ask_why()
    == "Old Wang: at 15:00 Ah-Ma went to the Counter, which had the sun and a cushion."
}

// Makes this the guess about the cat, and then asks about the first guest who would go without.
fn Player.ask_with_guess(edit self, cat: Cat, guess: Taste) -> Text {
  @app.game.set_guess(cat, guess)
  _ = @press("bb")
  @ask_why()
}

const loves_fish = Taste { loves: [:fish, none, none] }

test "a forecast names shyness and a love, each for just as long as it's in the way" {
  var player = first_day()
  player.fill_in([("f", :balcony, 15), ("1\t", :sofa, 15)])
  expect player.ask_with_guess(:ah_ma, loves_fish)
    == "Old Wang: at 15:00 Ah-Ma would go to the Balcony, for the fish."
  expect player.ask_with_guess(:ah_ma, Taste { ..loves_fish, is_shy: true })
    == "Old Wang: at 15:00 Ah-Ma would go to the Balcony, for the fish, and as it's shy of guests."

  player.fill_in([("x", :balcony, 15), ("f", :sofa, 15)])
  expect player.ask_why() == "Old Wang: at 15:00 Ah-Ma would go to the loft, as it's shy of guests."
}

test "a forecast says that a shy cat wouldn't like the guest's spot anyway" {
  var player = first_day()
  player.fill_in([("f", :balcony, 15), ("1\t", :sofa, 15)])
  expect player.ask_with_guess(:ah_ma, Taste { is_shy: true })
    == "Old Wang: at 15:00 Ah-Ma would go to the loft, as the Sofa isn't to its liking, and as "
      + "it's shy of guests."
}

// Old Wang wants Taro. The cream is to leave Ah-Ma asleep next to him.
fn next_to_ah_ma() -> Player {
  var player = on_day(3)
  player.fill_in([("m", :window, 13), ("f", :balcony, 14), ("1", :bookcase, 14)])
  player
}

test "a forecast names a rival, a love and shyness, and all three are whole" {
  var player = next_to_ah_ma()
  player.app.save_failure = each(none, "the disk is full")
  player.app.game.set_guess(:ah_ma, Taste { loves: [:cream, none, none] })
  _ = player.press("\t")

  went = "Old Wang: at 14:00 Taro would go to the Balcony"
  expect player.ask_with_guess(:taro, Taste { loves: [:lap, :fish, none], rival: :ah_ma })
    == "{went}, to keep away from Ah-Ma."
  expect player.ask_with_guess(:taro, Taste { ..loves_fish, rival: :ah_ma })
    == "{went}, for the fish, and to keep away from Ah-Ma."
  expect player.ask_with_guess(:taro, Taste { ..loves_fish, rival: :ah_ma, is_shy: true })
    == "{went}, for the fish, to keep away from Ah-Ma, and as it's shy of guests."
}

// Taro would rather have had the lap, but Ah-Ma is his rival.
test "a try says that a cat ate a snack, and not that it went for it" {
  var player = next_to_ah_ma()
  _ = player.press("\r\r")
  expect player.ask_why() == "Old Wang: at 14:00 Taro went to the Balcony and ate the fish."
}

test "an answer of two lines is whole while saving fails, and so is the failure" {
  var player = first_day()
  player.app.game.set_guess(:ah_ma, Taste { is_shy: true })
  player.fill_in([("1\t", :sofa, 15)])
  answer = player.ask_why()
  expect answer.char_count() > page_columns

  player.app.save_failure = "the disk is full"
  expect player.ask_why() == answer
  expect player.press("").lines()[23].trim() == "can't save: the disk is full"
  expect player.press("l").lines()[22].trim() == "can't save: the disk is full"
}

test "the count of a try's wishes mentions w, and so does the help" {
  var player = after_two_letdowns()
  expect shows(player.press(""), "Wishes granted last time: 0 of 2. Press w to ask why,")
  expect shows(player.press("? "), "w               Ask why a guest went without,")
}

type Supplies = List<(Cell, Supply)> where it.size <= 6

// Each of `seats` picks where one guest sits down, or leaves them out.
fn Player.make_plan(edit self, supplies: Supplies, seats: [u8; 4]) {
  for (cell, supply) in supplies {
    @app.cursor = cell
    @app.toggle_supply(supply)
  }

  for i, request in copy @app.game.day().requests {
    starts = request.starts()
    @app.cursor = starts.get(seats[i] % (starts.size + 1)) else continue
    @app.toggle_guest(i)
  }
}

test "w goes round just the guests with a cross, whatever the plan and the guesses" (
  supplies: Supplies,
  seats: [u8; 4],
  guesses: [Taste; 5],
  is_forecast: Bool,
) {
  set_time_limit(120s)
  var player = on_day(12)
  for cat in Cat.all { player.app.game.set_guess(cat, guesses[Int(cat)]) }
  player.make_plan(supplies, seats)

  rows = player.press(if is_forecast { "\t" } else { "\r\rX" })
    .lines()[17..21]
    .filter(row => row.ends_with("✗"))
  crossed = player.app.game.day().requests
    .map(request => request.guest.full_title)
    .filter(name => rows.any(row => shows(row, name)))
  game = copy player.app.game
  for name in crossed + crossed { expect player.ask_why().starts_with(name) }
  expect player.ask_why().starts_with("Every guest") == crossed.is_empty()
  expect player.app.game == game
}

const things = [
  (Lure.sun, "the sun"),
  (:cushion, "a cushion"),
  (:fish, "a fish"),
  (:cream, "some cream"),
  (:lap, "another guest"),
]

// Returns all that someone who watched a guest's spot for an hour, and knew no taste, could say of
// one cat.
fn sights_of(cat: Cat, spot: Spot, now: Seating, seats: Seats) -> List<Text> {
  (name, stay) = (cat.title, now.stay_of(cat))
  if stay.place == :spot(spot) {
    doing = match stay.activity {
      :sitting => "just sitting"
      :eating => "eating"
      :napping => "asleep"
    }

    return [
      "{name} was there, but {doing}",
      "{name} was on the {spot.title}, and this guest is allergic",
    ]
  }

  place = if stay.place is :spot(chosen) { chosen.title } else { "loft" }
  if stay.activity is :napping { return ["{name} was asleep on the {place}"] }

  went = "{name} went to the {place}"
  if now.scene_for(cat, seats).sitter(spot) is some(holder) {
    held = if now.stay_of(holder).activity is :napping { "was asleep on" } else { "had" }
    return ["{holder.title} {held} the {spot.title}, and {went}"]
  }

  :spot(chosen) = stay.place else return [went]
  seat = seats[Int(chosen)]
  had = things.filter(thing => thing.0.is_at(seat)).map(thing => thing.1).join(" and ")
  var sights: List<Text> = [
    "{went}, which had {if had.is_empty() { "nothing on offer" } else { had }}",
  ]
  if stay.activity is :eating and seat.supply is some(snack) {
    sights.push("{went} and ate the {snack.name}")
  }

  sights
}

// Returns every answer about this guest that has only what could be seen.
fn seen_answers(request: Request, shown: Outcome) -> List<Text> {
  name = request.guest.full_title
  arrival = shown.plan.arrivals.get(request.guest) else return ["{name} wasn't seated."]
  var answers = List<Text>()
  for hour in arrival.hour..arrival.hour + request.wish.hours() {
    for cat in shown.hours[hour].cats() {
      for sight in sights_of(cat, arrival.spot, shown.hours[hour], shown.layout[hour]) {
        answers.push("{name}: at {11 + hour}:00 {sight}.")
      }
    }
  }

  answers
}

test "w says of a try only what could be seen, whatever the cats' tastes and the guesses" (
  number: season.DayNumber,
  supplies: Supplies,
  seats: [u8; 4],
  tastes: [Taste; 5],
  guesses: [Taste; 5],
) {
  set_time_limit(120s)
  var player = on_day(number)
  for cat in Cat.all { player.app.game.set_guess(cat, guesses[Int(cat)]) }
  player.make_plan(supplies, seats)

  // The try is played by these tastes, in place of the café's own.
  game = copy player.app.game
  layout = game.day().lay_out(game.plan)
  hours = run_day(copy tastes[..game.cats().size], layout)
  shown = Outcome { plan: game.plan, layout, hours }
  player.app.last_try = shown
  for request in game.day().requests {
    if not shown.pleases(request) { expect seen_answers(request, shown).has(player.ask_why()) }
  }
}
