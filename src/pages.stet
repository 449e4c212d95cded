// The screens that are only read: how to play, and the end of the season.
import extra/tui { Frame }
import ./award { most_stars }
import ./cafe { Cat, Supply }
import ./game { Game }
import ./guess { Blank }
import ./paint { bad, faint, gold, good, plain, strong }
import ./reading { Reading }
import ./season { day_count }
import ./seating { Tastes }

const banner = [`  /\_/\   `, ` ( -.- )z `, ` (")_(")~ `]

const welcome = [
  "You run a cat café in Taipei, and each guest has a wish. Seat the guests and set out supplies, "
    + "then open up and see where the cats settle. Try a day as often as you like. Only a new "
    + "plan counts as a try. Up to two tries earn three stars, up to four earn two, and any more "
    + "earn one.",
  "Each hour the cats choose in order of seniority: Ah-Ma, Oolong, Taro, Mochi, Boba. A spot holds "
    + "one cat, and the loft holds all who find nothing they want.",
  "Each cat loves three of these, in its own order: sun, cushion, fish, cream and a guest's lap. "
    + "Failing those, it goes to its haunt. A tie goes to a lesser love, then to the haunt, and "
    + "then to the spot that's higher in the table. One junior is shy of guests. Any junior may "
    + "have a senior rival, and won't settle next to it.",
  "A cat that loves a snack eats it, and then naps there for an hour or two. Not even Ah-Ma will "
    + "move a sleeping cat.",
]

const key_list = [
  ("←↓↑→  h j k l", "Move around the table"),
  ("c  f  m", "Put down or pick up a heated cushion, a fish or some cream"),
  ("1 2 3 4", "Seat a guest in a cell that shows their number"),
  ("x  X", "Clear the cell, or the whole table"),
  ("Enter", "Open the café"),
  ("w", "Ask why a guest went without, and again for the next one"),
  ("b", "Read the notebook, and write down your guesses"),
  ("Tab", "Forecast the plan from those guesses"),
  ("o", "Ask the owner for a plan that works, for no stars"),
  ("n", "Go on to the next day, once every guest is pleased"),
  ("q", "Quit"),
]

const reading_keys = [
  ("o", "In the notebook, ask for a reading. Press y to accept it"),
  ("s", "During a reading, write the settled entries into the page"),
]

const about_readings = [
  "A reading shows which entries your sightings leave possible in each blank. A blank is settled "
    + "(●) if just one is, and otherwise open (○). An entry of yours that's ruled out gets a ✗.",
  "An entry is possible if some possible taste has it. A taste is possible if it explains all of "
    + "that cat's sightings, and has three different loves, at least one of them a snack, a haunt, "
    + "and no rival or a senior one. A shy cat doesn't love laps, and Ah-Ma is neither shy nor "
    + "fond of laps. Each cat is judged alone.",
  "A reading costs one star, off the next day that you solve, and lasts until you leave that day. "
    + "The day still earns at least one star, or none if you took the owner's plan. Asking isn't a "
    + "try. Once day 12 is solved, a reading is free, and lasts to the end.",
]

fn draw_banner(edit page: Frame, title: Str, subtitle: Str) {
  for i, line in banner { page.put(1, i, line, paint.coat(:oolong)) }
  page.put(13, 1, title, strong)
  page.put(13, 2, subtitle, faint)
}

fn put_key_list(edit page: Frame, list: [(Str, Str)]) {
  for i, (keys, action) in list {
    page.put(2, 4 + i, keys, gold)
    page.put(18, 4 + i, action, plain)
  }
}

pub fn draw_rules(edit page: Frame, game: Game) {
  draw_banner(edit page, "Where the Cats Settle", "Café no. {game.seed}")
  paint.put_prose(edit page, 4, welcome.join("\n\n"), plain)
  page.put(1, 21, "Their tastes never change, and every day can be solved.", gold)
  paint.put_keys(edit page, [("Any key", "to go on")])
}

pub fn draw_keys(edit page: Frame) {
  draw_banner(edit page, "Keys and symbols", "Press ? to read this again.")
  put_key_list(edit page, key_list)

  page.put(2, 16, "☼", gold)
  page.append(" sun", plain)
  for supply in Supply.all {
    icon = paint.icon(supply)
    page.append("    {icon.text}", icon.style)
    page.append(" {supply.name}", plain)
  }

  page.put(2, 18, "^.^ sitting    ^o^ eating    -.- asleep    A O T M B in the loft", plain)
  page.put(2, 20, "A cell holds one supply and one guest, for one hour.", plain)
  paint.put_keys(edit page, [("Any key", "to go on")])
}

pub fn draw_readings(edit page: Frame) {
  draw_banner(edit page, "Readings", "When you're stuck, the owner can read your notebook.")
  put_key_list(edit page, reading_keys)
  paint.put_prose(edit page, 7, about_readings.join("\n\n"), plain)
  paint.put_keys(edit page, [("Any key", "to play")])
}

// Shows each cat's real taste, with the player's guess under any part that they got wrong.
pub fn draw_ending(edit page: Frame, game: Game, tastes: Tastes) {
  score = "{game.stars.sum()} of {day_count * most_stars} stars"
  draw_banner(edit page, "The season is over", "You earned {score} at café no. {game.seed}.")
  for i, blank in Blank.all { page.put(blank_column(i), 4, blank.title, faint) }

  var right = 0, possible = 0
  for cat in Cat.all {
    (row, reading) = (5 + 3 * Int(cat), Reading(game.notebook, cat))
    page.put(1, row, cat.title, paint.coat(cat))
    for i, blank in Blank.all {
      truth = blank.entry(tastes[Int(cat)])
      guessed = blank.entry(game.notebook.guesses[Int(cat)])
      page.put(blank_column(i), row, truth.text(), if guessed == truth { good } else { plain })
      if guessed == truth {
        right += 1
      } else if reading.allows(blank, guessed) {
        possible += 1
        page.put(blank_column(i), row + 1, "? {guessed.text()}", gold)
      } else {
        page.put(blank_column(i), row + 1, "✗ {guessed.text()}", bad)
      }
    }
  }

  page.put(1, 20, "? wrong, but still possible   ✗ ruled out, or left unfilled", faint)
  page.put(1, 21, "Your notebook had {right} of {Cat.all.size * Blank.all.size} right.", gold)
  page.append(" Your sightings couldn't rule out {possible} more.", gold)
  paint.put_keys(edit page, [("q", "quit")])
}

fn blank_column(index: Int) -> Int {
  if index == 0 { 9 } else { 11 + 10 * index }
}
