// A day that's known to have a solution.
import ./day { Day, Plan, run_day }
import ./seating { Tastes }

pub type Puzzle { pub readonly tastes: Tastes, pub readonly day: Day, pub readonly solution: Plan }
  claim @day.books_each_guest_once()
  // Every request can be met with the supplies provided.
  claim @day.is_solved_by(@solution, @tastes)
  // That is, the plan keeps to the stock and the bookings, and the cats then grant every wish.
  claim @day.allows(@solution)
  claim every request in @day.requests {
    @solution.grants(request, run_day(@tastes, @day.lay_out(@solution)))
  }

// Returns none unless the plan really does solve the day.
pub fn Puzzle.checked(take tastes: Tastes, take day: Day, take solution: Plan) -> Puzzle? {
  proved require day.books_each_guest_once()
  claim never panics
  claim (result is not none) == day.is_solved_by(solution, tastes)
  claim if result is some(puzzle) {
    puzzle.tastes == tastes and identical(puzzle.day, day) and identical(puzzle.solution, solution)
  }

  if day.is_solved_by(solution, tastes) { Puzzle { tastes, day, solution } } else { none }
}
