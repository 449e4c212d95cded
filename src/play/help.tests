// The three pages of help.
import /src/game { Game }
import ./player { Player, finishing_keys, first_day }

test "the help has three pages, and leads back to the table" {
  var player = first_day()
  expect player.press("?").contains("even Ah-Ma will move a sleeping cat.")
  expect player.press("x").contains("Keys and symbols")

  // The page is whole even while its last line but one says that saving fails.
  player.app.save_failure = "the disk is full"
  readings = player.press("x").words().list().join(" ")
  for part in ["ask for a reading", "Each cat is judged alone.", "lasts to the end."] {
    expect readings.contains(part)
  }

  expect player.press("x").contains("Day 1")
}

test "the rules say what counts as a try" {
  expect first_day().press("?").contains("Only a new plan counts as a try.")
}

// Returns the first page of the help below the café's number, as one line.
fn rules_of(game: Game) -> Text {
  Player(game).press("?").lines()[3..].join(" ").words().list().join(" ")
}

test "the rules say that a junior may have a rival, even in a café where none does" {
  set_time_limit(120s)
  rules = rules_of(Game(18))
  expect rules.contains("Any junior may have a senior rival, and won't settle next to it.")
  expect rules.contains("will move a sleeping cat. Their tastes never change")
  expect rules == rules_of(Game(1))

  var player = Player(Game(18))
  _ = player.press(finishing_keys.repeat(12))
  tastes = player.app.game.revealed_tastes() else panic("the season isn't over")
  expect tastes.all(taste => taste.rival is none)
}
