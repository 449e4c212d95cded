import ./cafe { Cell, Supply }
import ./games { finish_day, loaded }
import ./golden

fn played(days: Int) -> Game {
  var game = Game(1)
  for _ in 0..days {
    _ = game.open()
    finish_day(edit game)
  }

  game.set_guess(:taro, Taste { loves: [:lap, none, :sun], rival: :ah_ma, nap_hours: 2 })
  game.ask_owner()
  game
}

test "a season reads back as it was" {
  game = played(each(0, 2, 12))
  expect decode(encode(game)) == game
}

type Step =
  | put(Cell, Supply)
  | clear
  | guess(Cat, Taste)
  | open
  | ask_owner
  | next_day
  | take_reading

type Steps = List<Step> where it.size <= 24

test "a season reads back as it was, however it was played" (steps: Steps) {
  set_time_limit(120s)
  var game = Game(1)
  for step in steps {
    match step {
      :put(cell, supply) => {
        var plan = copy game.plan
        plan.supplies[cell] = supply
        game.set_plan(plan) catch _ {}
      }
      :clear => game.set_plan(Plan {})
      :guess(cat, taste) => game.set_guess(cat, taste)
      :open => _ = game.open()
      :ask_owner => game.ask_owner()
      :next_day => game.next_day() catch _ {}
      :take_reading => game.take_reading()
    }
  }

  expect decode(encode(game)) == game
}

fn with_moves(moves: List<Move>) -> Game? {
  decode(bytes.encode(Record { seed: 1, moves, plan: Plan {}, guesses: [Taste {}; 5] }))
}

test "moves that break the rules are refused" {
  stray = Plan { arrivals: Map.of_pairs([(:wang, Cell { spot: :window, hour: 0 })]) }
  expect with_moves([:open(Plan {})]) is not none
  expect with_moves([:open(stray)]) is none and with_moves([:next_day]) is none
}

test "moves after the season's end, which only a hand-made file has, don't change how it ended" {
  ended = played(12)
  late = [each(Move.open(Plan {}), :open(ended.plan), :ask_owner, :next_day, :take_reading)]
  game = with_moves(ended.moves + late) else panic("it was refused")
  expect game.stars == ended.stars and game.revealed_tastes() == ended.revealed_tastes()
}

test "a file that's cut short is refused" {
  saved = encode(played(0))
  for size in 0..saved.size { expect decode(saved[..size]) is none }
}

// A change to the rules or the dealer that alters a seed's days would make saved seasons
// unplayable.
test "a season that was saved by the first release still loads" {
  game = loaded(golden.finished)
  expect game.is_over and game == played(12)
}

fn checksum(text: Str) -> Int {
  var sum = 0
  for byte in text.bytes { sum = (sum * 257 + byte) % 1_000_000_007 }
  sum
}

// Returns the number of sightings, and a checksum of all that they and the guesses say.
fn notebook_of(saved: [u8]) -> (Int, Int) {
  game = loaded(saved)
  (game.notebook.sightings.size, checksum("{game.notebook.sightings} {game.notebook.guesses}"))
}

// The numbers in these two tests came from the first release's code. If one changes, so have
// players' saved seasons, unless it's only that a field or a case was renamed.
test "seasons that the first release saved open with the same notebooks" {
  set_time_limit(120s)
  expect [golden.finished, golden.four_a_day, golden.forty_a_day].map(saved => notebook_of(saved))
    == [(253, 131862032), (855, 132104015), (6259, 596573058)]
}

fn score_of(saved: [u8]) -> (Int, List<Int>) {
  game = loaded(saved)
  (game.tries, game.stars)
}

// These numbers came from the last code that counted a repeated plan as a try.
test "seasons that were saved when repeats counted keep their tries and stars" {
  set_time_limit(120s)
  expect score_of(golden.repeats) == (4, [2]) and notebook_of(golden.repeats) == (23, 165314760)
  expect score_of(golden.finished) == (2, List.filled(12, 0))
  expect score_of(golden.four_a_day) == (4, List.filled(12, 0))
  expect score_of(golden.forty_a_day) == (40, [3] + List.filled(11, 0))
}

test "seasons that were saved before readings have none, and owe nothing" {
  set_time_limit(120s)
  expect score_of(golden.day_two) == (0, [3])
  for saved in [golden.finished, golden.four_a_day, golden.repeats, golden.day_two] {
    game = loaded(saved)
    expect game.reading is none and not game.owes_star()
  }
}

// Returns a checksum of a café's days, the owner's plans and the cats' tastes.
fn season_of(seed: Seed) -> Int {
  var game = Game(seed), text = ""
  while not game.is_over {
    game.ask_owner()
    text.add("{game.day()} {game.plan}")
    finish_day(edit game)
  }

  checksum("{text} {game.revealed_tastes() else []}")
}

test "a seed deals what it did in the first release" {
  set_time_limit(120s)
  expect [0, 2, 3, 999_999, Int.max_value()].map(seed => season_of(seed))
    == [998204711, 392131034, 831447827, 762091873, 989091794]
}
