import ./cafe { Cell }

fn played(days: Int) -> Game {
  var game = Game(1)
  for _ in 0..days {
    _ = game.open()
    game.ask_owner()
    _ = game.open()
    game.next_day()
  }

  game.set_guess(:taro, Taste { loves: [:lap, none, :sun], rival: :ah_ma, nap_hours: 2 })
  game.ask_owner()
  game
}

test "a season reads back as it was" {
  game = played(each(0, 2, 12))
  expect decode(encode(game)) == game
}

fn with_moves(moves: List<Move>) -> Game? {
  decode(bytes.encode(Record { seed: 1, moves, plan: Plan {}, guesses: [Taste {}; 5] }))
}

test "moves that break the rules are refused" {
  stray = Plan { arrivals: Map.of_pairs([(:wang, Cell { spot: :window, hour: 0 })]) }
  expect with_moves([:open(Plan {})]) is not none
  expect with_moves([:open(stray)]) is none and with_moves([:next_day]) is none
}

test "a file that's cut short is refused" {
  saved = encode(played(0))
  for size in 0..saved.size { expect decode(saved[..size]) is none }
}

// A change to the rules or the dealer that alters a seed's days would make saved seasons
// unplayable.
test "a season that was saved by the first release still loads" {
  game = decode(first_release) else panic("it was refused")
  expect game.is_over and game == played(12)
}

const first_release: [u8] = embed "golden/season.cats"
