// The last screen of a season.
import /src/game { Game }
import /src/screen_checks { shows }
import ./player { Player, on_day }

test "the season ends by setting the guesses beside the truth" {
  var player = on_day(12)
  expect player.press("oy\r\r").contains("That's the last day!")
  ending = player.press("bjjjljbn")
  expect ending.contains("You earned 0 of 36 stars") and ending.contains("had 9 of 35 right")
  expect ending.contains("Ah-Ma   fish        cream     sun       Window    -         no ")
  expect ending.contains("\n                     ✗ sun     ✗ -       ✗ -\n")

  expect player.press("c\r") == ending and not player.session.has_quit()
  _ = player.press("q")
  expect player.session.has_quit()
}

test "the ending tells a guess that was still possible from one that's plainly wrong" {
  var player = on_day(12)
  ending = player.press("oy\r\rb{each("", "oy")}\t\tjjjljjjjjljjjjbn")
  expect shows(ending, "had 9 of 35 right. Your sightings couldn't rule out 3 more.")
  expect shows(ending, "? wrong, but still possible")

  // These are the lines under Ah-Ma, Oolong, Taro, Mochi and Boba.
  expect [6, 9, 12, 15, 18].map(row => ending.lines()[row].trim()) == [
    "✗ -         ✗ -       ✗ -       ✗ -",
    "✗ -         ✗ -       ✗ -       ✗ -       ✗ -",
    "? fish      ? lap               ✗ -       ✗ -                 ✗ 1 hour",
    "✗ -         ✗ -       ✗ -       ✗ -       ✗ -       ✗ no",
    "✗ -         ✗ -       ✗ -       ✗ -       ? -                 ✗ 1 hour",
  ]
}

test "the longest café number is whole, from the rules to the ending" {
  set_time_limit(120s)
  seed = Int.max_value()
  var player = Player(Game(seed))
  expect shows(player.press("?"), "Café no. {seed}")
  _ = player.press("   ")
  for number in 1..=12 {
    expect shows(player.press(""), "Day {number} of 12")
    for keys in ["oy\t", "\r", "\r", "b", "bn"] { _ = player.press(keys) }
  }

  expect shows(player.press(""), "You earned 0 of 36 stars at café no. {seed}.")
}
