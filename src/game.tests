import ./cafe { Cell }

fn Game.solve_unaided(edit self) {
  @set_plan(@puzzle.solution)
  _ = @open()
}

test "a whole season can be played, and only then are the tastes shown" {
  var game = Game.new(1)
  for number in 1..=day_count {
    expect game.number == number and game.revealed_tastes() is none
    expect game.next_day() fails NotSolved {}
    game.solve_unaided()
    game.next_day()
  }

  expect game.stars == List.filled(day_count, 3) and game.revealed_tastes() == deal_tastes(1)
  expect Cat.all.all(cat => not game.notebook.page(cat).is_empty())
}

fn stars_after(failed_tries: Int) -> List<Int> {
  var game = Game.new(1)
  for _ in 0..failed_tries { _ = game.open() }
  game.solve_unaided()
  game.stars
}

test stars_after {
  1 => [3]
  2 => [2]
  3 => [2]
  4 => [1]
}

test "the owner's plan works, and costs only that day's stars" {
  var game = Game.new(1)
  game.ask_owner()
  _ = game.open()
  game.next_day()
  game.solve_unaided()
  expect game.stars == [0, 3]
}

test "experiments after a day is solved don't change its stars" {
  var game = Game.new(1)
  game.solve_unaided()
  game.solve_unaided()
  game.set_plan(Plan {})
  _ = game.open()
  game.ask_owner()
  expect game.stars == [3] and game.is_solved()
}

test "a plan that can't be carried out is refused" {
  var game = Game.new(1), plan = Plan {}
  for hour in 0..2 { plan.supplies[Cell { spot: :sofa, hour }] = :fish }
  expect game.set_plan(plan) fails :none_left(:fish)
  expect game.plan == Plan {}
}

test "the forecast follows the guesses, and is exact when they're right" {
  var game = Game.new(1)
  game.ask_owner()
  expect game.forecast().all(seating => seating.stays.all(stay => stay.place is :loft))

  for cat in Cat.all { game.set_guess(cat, game.tastes[Int(cat)]) }
  expect game.forecast() == game.open()
}
