// The notebook's pages, outside a reading.
import /src/cafe { Cat, Spot }
import /src/golden
import /src/notebook { Sighting }
import /src/screen_checks { shows }
import /src/taste { Taste }
import ./player { first_day, icons, on_day, resumed, shift_tab }

fn expect_counts(page: Str, counts: Str) {
  for count in counts.split_text(", ") { expect shows(page, count) }
}

test "the notebook starts empty" {
  page = first_day().press("b")
  expect page.contains("Nothing yet")
  expect_counts(page, "sun 0/0, cushion 0/0, fish 0/0, cream 0/0, lap 0/0")
}

test "the notebook shows what a cat chose from, and where the guess would have sent it" {
  var player = first_day()
  page = player.press("jjcllmll1f\r\rbj")
  expect page.contains("sun 3/4  cushion 0/1  fish 1/1  cream 1/1  lap 1/1")
  expect page.contains(
    "✗   1  15:00      ·        ·    [  ><> ☺]    ·    ?☼           ·           ate"
  )
  expect page.contains("Your guess explains 2 of 4.")

  // Guess that she loves fish, then cream, and then the sun.
  expect player.press("jjljjjjlj").contains("Your guess explains 4 of 4.")
  expect player.press("\t").contains("[Oolong]✗") and player.press(shift_tab).contains("[Ah-Ma]  ")
  expect player.press("b").contains("Day 1 of 12")
}

test "a long page is turned a sheet at a time" {
  var player = on_day(8)
  expect player.press("b").contains("Sheet 1 of 2") and player.press(" ").contains("Sheet 2 of 2")
  expect player.press(each(" ", "j", "\x1b[5~")).contains("Sheet 1 of 2")
}

test "the notebook's counts are whole after four tries a day" {
  set_time_limit(120s)
  var player = resumed(golden.four_a_day)
  expect_counts(player.press("b"), "sun 104/137, cushion 55/55, fish 2/41, cream 17/46, lap 27/105")
  expect_counts(player.press("\t"), "sun 6/56, cushion 4/5, fish 31/40, cream 22/28, lap 19/89")
}

test "the notebook's counts are whole after forty tries a day" {
  set_time_limit(120s)
  var player = resumed(golden.forty_a_day)
  expect_counts(
    player.press("b"),
    "sun 151/713, cushion 352/352, fish 197/324, cream 203/290, lap 170/668",
  )
  expect_counts(
    player.press("\t\t\t"),
    "sun 418/685, cushion 8/26, fish 17/22, cream 12/16, lap 437/736",
  )
}

// `headings` is the line with the names of the spots.
fn expect_row_of(seen: Sighting, guess: Taste, row: Str, headings: Str) {
  mark = if seen.fits(guess) { "✓" } else { "✗" }
  expect row.words().list()[..3] == [mark, "{seen.day}", "{11 + seen.hour}:00"]

  place = if seen.place is :spot(spot) { spot.title } else { "Loft" }
  expect row.cut('[').0.char_count() + 1 == headings.cut_text(place).0.char_count()

  chars = row.pad_end(200).char_list()
  for spot in Spot.all {
    column = headings.cut_text(spot.title).0.char_count()
    shown = chars[column..column + 7].map(char => "{char}").join("")
    seat = seen.scene.seats[Int(spot)]
    if seen.scene.taken.find(spot) is some(sitter) {
      expect shown.trim() == Cat.all[sitter].title
    } else {
      expect shown.contains("☼") == seat.is_sunny and shown.contains("☺") == seat.has_guest
      for (supply, icon) in icons { expect shown.contains(icon) == (seat.supply == supply) }
    }
  }

  nap = if seen.slept is some(hours) { "{hours}h" } else if seen.did_eat { "ate" } else { "" }
  expect chars[76..80].map(char => "{char}").join("").trim() == nap
}

test "every row of a season's notebook says what was seen" {
  set_time_limit(120s)
  var player = resumed(golden.four_a_day)
  _ = player.press("b")
  notebook = copy player.app.game.notebook
  for cat in Cat.all {
    for sheet in notebook.page(cat).chunks(12) {
      screen = player.press("")
      lines = screen.lines()
      for i, seen in sheet {
        expect_row_of(seen, notebook.guesses[Int(cat)], lines[9 + i], lines[8])
      }

      _ = player.press(" ")
    }

    _ = player.press("\t")
  }
}

test "the last of many sheets has its whole number, and a full one has twelve sightings" {
  set_time_limit(120s)
  var player = resumed(golden.forty_a_day)
  first = player.press("b\t\t")
  expect first.lines().count(line => line.contains(":00")) == 12
  last = player.press("\x1b[5~")
  expect shows(last, "Sheet 131 of 131") and shows(last, "Your guess explains 454 of 1571.")
}

// A hand-made file may hold a guess that no keys could, such as a cat that's its own rival.
test "any guess can be shown, forecast from and changed" (guess: Taste, cat: Cat) {
  set_time_limit(120s)
  var player = first_day()
  player.app.game.set_guess(cat, guess)
  for keys in ["\r\r\t", "b", "\t", "\t", "lllljj", "\t", "lllljj", "\t", "lllljj", "b"] {
    _ = player.press(keys)
  }

  expect player.press("").contains("FORECAST")
}
