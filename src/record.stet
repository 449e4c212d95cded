// A season as it's saved: the seed and the player's moves. Loading plays those again, so a file
// holds no tastes to peek at, and can't hold stars or sightings that its moves didn't earn.
import bytes { Bytes }
import ./cafe { Cat, cat_count }
import ./day { Plan }
import ./game { Game, Move }
import ./season { Seed }
import ./taste { Taste }

data Record { seed: Seed, moves: List<Move>, plan: Plan, guesses: [Taste; cat_count] }
Record is Bytes { is_saved = true }

pub fn encode(game: Game) -> List<u8> {
  bytes.encode(Record {
    seed: game.seed,
    moves: game.moves,
    plan: game.plan,
    guesses: game.notebook.guesses,
  })
}

// Returns none unless the bytes hold a season whose plans were all allowed, and whose days were
// each solved before the next. The guesses may be any, and moves may follow the season's end.
pub fn decode(saved: [u8]) -> Game? {
  claim never panics

  replay(try bytes.try_decode<Record>(saved)) catch _ { none }
}

fn replay(record: Record) -> Game {
  var game = Game(record.seed)
  for move in record.moves {
    match move {
      :open(plan) => {
        game.set_plan(plan)
        game.replay_saved_try()
      }
      :ask_owner => game.ask_owner()
      :next_day => game.next_day()
      :take_reading => game.take_reading()
    }
  }

  game.set_plan(record.plan)
  for cat in Cat.all { game.set_guess(cat, record.guesses[Int(cat)]) }
  game
}
