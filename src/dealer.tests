import ./season { day_count, deal_tastes }

fn dealt(seed: Seed, number: DayNumber) -> Puzzle {
  deal_day(seed, number, copy deal_tastes(seed)[..level_of(number).cats])
}

// Tries every way to seat the guests who aren't in the plan yet.
fn can_be_solved_by_seating(puzzle: Puzzle, plan: Plan) -> Bool {
  request = puzzle.day.requests.get(plan.arrivals.size)
    else return puzzle.day.is_solved_by(plan, puzzle.tastes)
  request.starts().any(arrival => {
    var seated = copy plan
    seated.arrivals[request.guest] = arrival
    can_be_solved_by_seating(puzzle, seated)
  })
}

test "any seed gives a day with all its guests and supplies" (seed: Seed, number: DayNumber) {
  set_time_limit(120s)
  puzzle = dealt(seed, number)
  level = level_of(number)
  expect Set.of(puzzle.day.requests.map(request => request.guest)).size == level.guests
  expect puzzle.day.stock.size == level.supplies + level.spares
  expect puzzle.day.is_solved_by(puzzle.solution, puzzle.tastes)
}

test "a season's days can't be solved without supplies" {
  expect not can_be_solved_by_seating(dealt(7, each(1..=day_count)), Plan {})
}

test "the first day asks only for a cat's company" {
  expect dealt(each(0..4), 1).day.requests[0].wish is :company(_)
}
