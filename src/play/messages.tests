// Questions, warnings, answers and failed saves: where they show, and what takes them away.
import system
import /src/paint { page_columns }
import /src/screen_checks { shows }
import /src/taste { Taste }
import ./player { after_two_letdowns, all_keys, first_day }

test "quitting and asking the owner both need a y" {
  var player = first_day()
  expect player.press("q").contains("Quit?") and not player.press("n").contains("Quit?")
  _ = player.press("o\r")
  expect not player.session.has_quit() and not player.app.game.had_help

  expect player.press("oy\r\r").contains("☆☆☆ You've pleased every guest")
  _ = player.press("qy")
  expect player.session.has_quit()
}

test "asking changes nothing, and the next key does just what it would have done" {
  // The last three are a key with no job, Shift-Down and Ctrl-A.
  key = each(each(all_keys.filter(other => other != "w")), "z", "\x1b[1;2B", "\x01")
  var curious = after_two_letdowns(), other = after_two_letdowns()
  _ = curious.press("www")
  expect curious.press(key) == other.press(key) and curious.app == other.app
}

test "w does nothing while a try is told or in the notebook, and only declines a question" {
  var player = after_two_letdowns()
  (keys, question) = each(("\r", ""), ("b", ""), ("", "q"), ("", "o"), ("b", "o"))
  (screen, app) = (player.press(keys), copy player.app)
  expect player.press("{question}w") == screen and player.app == app
}

test "any reason that a save can fail for is shown whole" {
  var player = first_day()
  for reason in system.FsError.all {
    player.app.save_failure = "{reason}"
    expect shows(player.press(""), "can't save: {reason}")
  }
}

test "an answer of two lines is whole while saving fails, and so is the failure" {
  var player = first_day()
  player.app.game.set_guess(:ah_ma, Taste { is_shy: true })
  player.fill_in([("1\t", :sofa, 15)])
  answer = player.ask_why()
  expect answer.char_count() > page_columns

  player.app.save_failure = "the disk is full"
  expect player.ask_why() == answer
  expect player.press("").lines()[23].trim() == "can't save: the disk is full"
  expect player.press("l").lines()[22].trim() == "can't save: the disk is full"
}
