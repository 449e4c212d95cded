// Games for a test to start from.
import ./game { Game }
import ./record
import ./season { DayNumber, Seed }

// Solves the day with the owner's plan, and goes on to the next.
pub fn finish_day(edit game: Game) {
  game.ask_owner()
  _ = game.open()
  game.next_day()
}

pub fn game_on_day(number: DayNumber, cafe_number: Seed = 1) -> Game {
  var game = Game(cafe_number)
  while game.number < number { finish_day(edit game) }
  game
}

pub fn loaded(saved: [u8]) -> Game { record.decode(saved) else panic("it was refused") }
