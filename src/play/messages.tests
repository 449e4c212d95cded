// Questions, warnings, answers and failed saves: where they show, and what takes them away.
import system
import /src/paint { page_columns }
import /src/screen_checks { shows }
import /src/taste { Taste }
import ./player {
  after_two_letdowns, all_keys, ctrl_a, first_day, shift_down, shift_tab, status_on,
}

test "quitting and asking the owner both need a y" {
  var player = first_day()
  expect player.press("q").contains("Quit?") and not player.press("n").contains("Quit?")
  _ = player.press("o\r")
  expect not player.session.has_quit() and not player.app.game.had_help

  expect player.press("oy\r\r").contains("☆☆☆ You've pleased every guest")
  _ = player.press("qy")
  expect player.session.has_quit()
}

test "at the table, a key with Shift or Ctrl leaves a question standing" {
  var player = first_day()
  asked = player.press("o")
  expect status_on(asked).starts_with("Swap your plan for the owner's?")
  expect player.press(each(shift_down, ctrl_a)) == asked
  expect shows(player.press("y\r\r"), "☆☆☆")
}

test "at the table, a key with Shift leaves a warning standing, and an answer replaces it" {
  var player = first_day()
  expect status_on(player.press("clc{shift_down}"))
    == "There's no cushion left. To move one, clear its cell first with x."
  expect player.ask_why()
    == "There's nothing to explain yet. Open the café, or turn the forecast on."
}

test "in the notebook, one Shift-Tab both takes a warning away and turns the page" {
  var player = first_day()
  keys = player.press("b").lines()[23]
  expect player.press("s").lines()[23].trim()
    == "That needs a reading. Press o to ask the owner for one."
  page = player.press(shift_tab)
  expect page.lines()[23] == keys and page.contains("[Taro]")
}

test "asking changes nothing, and the next key does just what it would have done" {
  // The z is a key with no job.
  key = each(each(all_keys.filter(other => other != "w")), "z", shift_down, ctrl_a)
  var curious = after_two_letdowns(), other = after_two_letdowns()
  _ = curious.press("www")
  expect curious.press(key) == other.press(key) and curious.app == other.app
}

test "w does nothing while a try is told or in the notebook, and only declines a question" {
  var player = after_two_letdowns()
  (keys, question) = each(("\r", ""), ("b", ""), ("", "q"), ("", "o"), ("b", "o"))
  (screen, app) = (player.press(keys), copy player.app)
  expect player.press("{question}w") == screen and player.app == app
}

test "any reason that a save can fail for is shown whole" {
  var player = first_day()
  for reason in system.FsError.all {
    player.app.save_failure = "{reason}"
    expect shows(player.press(""), "can't save: {reason}")
  }
}

test "an answer of two lines is whole while saving fails, and so is the failure" {
  var player = first_day()
  player.app.game.set_guess(:ah_ma, Taste { is_shy: true })
  player.fill_in([("1\t", :sofa, 15)])
  answer = player.ask_why()
  expect answer.char_count() > page_columns

  player.app.save_failure = "the disk is full"
  expect player.ask_why() == answer
  expect player.press("").lines()[23].trim() == "can't save: the disk is full"
  expect player.press("l").lines()[22].trim() == "can't save: the disk is full"
}
