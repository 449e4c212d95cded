import ./cafe { Cell }
import ./play/player { Player, winning_keys }

fn Game.solve_unaided(edit self) {
  @set_plan(@puzzle.solution)
  _ = @open()
}

test "a whole season can be played, and only then are the tastes shown" {
  var game = Game.new(1)
  for number in 1..=day_count {
    expect game.number == number and game.revealed_tastes() is none
    expect game.next_day() fails NotSolved {}
    game.solve_unaided()
    game.next_day()
  }

  expect game.stars == List.filled(day_count, 3) and game.revealed_tastes() == deal_tastes(1)
  expect Cat.all.all(cat => not game.notebook.page(cat).is_empty())
}

fn stars_after(failed_tries: Int, has_reading: Bool = false) -> List<Int> {
  var game = Game.new(1)
  if has_reading { game.take_reading() }
  for hour in 0..failed_tries {
    game.set_plan(Plan { supplies: Map.of_pairs([(Cell { spot: :window, hour }, :cushion)]) })
    _ = game.open()
  }

  game.solve_unaided()
  game.stars
}

test stars_after {
  1 => [3]
  2 => [2]
  3 => [2]
  4 => [1]
}

test "a reading costs a star, but never the last one" {
  expect [0, 1, 2, 3, 4].flat_map(failed => stars_after(failed, has_reading: true))
    == [2, 2, 1, 1, 1]
}

type Step = take_reading | fail_a_try | solve | solve_with_help | next_day
type Steps = List<Step> where it.size <= 24

test "each reading is paid for once, and lasts until its day is left" (steps: Steps) {
  set_time_limit(120s)
  var game = Game.new(1), is_on = false, is_owed = false
  for step in steps {
    before = copy game.stars
    match step {
      :take_reading => {
        game.take_reading()
        if not is_on { (is_on, is_owed) = (true, before.size < 12) }
      }
      :fail_a_try => {
        game.set_plan(Plan {})
        game.replay_saved_try()
      }
      :solve => game.solve_unaided()
      :solve_with_help => {
        game.ask_owner()
        _ = game.open()
      }
      :next_day => {
        if game.is_solved() and not is_owed and game.number < 12 { is_on = false }
        game.next_day() catch _ {}
      }
    }

    if game.stars != before {
      by_tries = if game.tries <= 2 { 3 } else if game.tries <= 4 { 2 } else { 1 }
      earned = if game.had_help { 0 } else if is_owed { max(by_tries - 1, 1) } else { by_tries }
      expect game.stars == before + [earned]
      is_owed = false
    }

    expect (game.reading is not none) == is_on and game.owes_star() == is_owed
  }
}

test "day 12 pays for a reading until it's solved, and then one is free" {
  var game = Game.new(1)
  for _ in 1..day_count {
    game.solve_unaided()
    game.next_day()
  }

  is_early = each(true, false)
  if is_early { game.take_reading() }
  game.solve_unaided()
  game.take_reading()
  expect game.reading == if is_early { :star_off(12) } else { :free }
  expect not game.owes_star()
  game.next_day()
  expect game.stars.sum() == if is_early { 35 } else { 36 }
}

test "the owner's plan works, and costs only that day's stars" {
  var game = Game.new(1)
  game.ask_owner()
  _ = game.open()
  game.next_day()
  game.solve_unaided()
  expect game.stars == [0, 3]
}

test "experiments after a day is solved don't change its stars" {
  var game = Game.new(1)
  game.solve_unaided()
  game.solve_unaided()
  game.set_plan(Plan {})
  _ = game.open()
  game.ask_owner()
  expect game.stars == [3] and game.is_solved()
}

test "a plan that can't be carried out is refused" {
  var game = Game.new(1), plan = Plan {}
  for hour in 0..2 { plan.supplies[Cell { spot: :sofa, hour }] = :fish }
  expect game.set_plan(plan) fails :none_left(:fish)
  expect game.plan == Plan {}
}

test "the forecast follows the guesses, and is exact when they're right" {
  var game = Game.new(1)
  game.ask_owner()
  expect game.forecast().hours.all(seating => seating.stays.all(stay => stay.place is :loft))

  for cat in Cat.all { game.set_guess(cat, game.tastes[Int(cat)]) }
  expect game.forecast() == game.open()
}

// Returns café 1's first day with other cats, which are won over by another plan.
fn with_other_secrets(game: Game) -> Game {
  tastes: Tastes = List.filled(cat_count, Taste { loves: [:cushion, :lap, :sun], nap_hours: 2 })
  cell = Cell { spot: :bookcase, hour: 5 }
  solution = Plan {
    supplies: Map.of_pairs([(cell, :cushion)]),
    arrivals: Map.of_pairs([(:wang, cell)]),
  }

  puzzle = Puzzle.checked(copy tastes[..3], game.day(), solution) else panic("it isn't solved")
  Game { ..game, tastes, puzzle }
}

fn screens_after(take game: Game, presses: [Str]) -> List<Text> {
  var player = Player(game)
  presses.map(keys => player.press(keys))
}

// These never open the café or take the owner's plan. The first two key in each game's solution.
// The one that takes a reading gets back to the table first, as its "oy" has to be in the notebook.
const idle_keys = [
  winning_keys,
  "jh1c",
  "h",
  "j",
  "k",
  "l",
  "c",
  "f",
  "m",
  "1",
  "2",
  "x",
  "X",
  "\t",
  " ",
  "b",
  "?",
  "n",
  "on",
  "qn",
  "   qnboy",
  "s",
]

type Presses = List<u8> where it.size <= 40

test "until the café opens, no keys tell one set of cats from another" (presses: Presses) {
  set_time_limit(120s)
  game = Game.new(1)
  keys = presses.map(press => idle_keys[press % idle_keys.size])
  expect screens_after(game, keys) == screens_after(with_other_secrets(game), keys)
}

test "a winning plan looks no different until it's tried" {
  (game, keys) = (Game.new(1), each(idle_keys[0], idle_keys[1]))
  other = with_other_secrets(game)
  expect screens_after(game, [keys, "\t", "n"]) == screens_after(other, [keys, "\t", "n"])
  expect screens_after(game, [keys, "\r\r"]) != screens_after(other, [keys, "\r\r"])
}
