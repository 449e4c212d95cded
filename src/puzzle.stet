// A day that's known to have a solution.
import ./day { Day, Plan }
import ./seating { Tastes }

pub type Puzzle { pub readonly tastes: Tastes, pub readonly day: Day, pub readonly solution: Plan }
  // Every request can be met with the supplies provided.
  claim @day.is_solved_by(@solution, @tastes)
  claim @day.allows(@solution)

// Returns none unless the plan really does solve the day.
pub fn Puzzle.checked(take tastes: Tastes, take day: Day, take solution: Plan) -> Puzzle? {
  claim if result is some(puzzle) { puzzle.tastes == tastes }

  if day.is_solved_by(solution, tastes) { Puzzle { tastes, day, solution } } else { none }
}
