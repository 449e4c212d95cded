// What comes of a plan, in a try or in a forecast.
import ./cafe { Seats, hour_count }
import ./day { Day, Plan, run_day }
import ./guests { Guest, Request }
import ./letdown { Letdown, letdown_of }
import ./motive { Motive, guessed_motives }
import ./observation { Observation, observe }
import ./seating { Seating, Tastes }
import ./taste { Taste }

// A plan, what it offered at each hour, and where the cats were.
pub type Outcome {
  pub readonly plan: Plan,
  pub readonly layout: [Seats; hour_count],
  pub readonly hours: List<Seating>,
  // Whether the café had already opened with this plan that day.
  pub readonly was_repeat: Bool,
}

// Plays the plan with cats of these tastes.
pub fn Outcome.new(day: Day, plan: Plan, tastes: Tastes, was_repeat: Bool = false) -> Outcome {
  proved require day.has_time_for(plan)
  claim never panics
  claim identical(result.plan, plan) and result.was_repeat == was_repeat
  claim result.layout == day.lay_out(plan) and result.hours == run_day(tastes, day.lay_out(plan))

  layout = day.lay_out(plan)
  Outcome { plan, layout, hours: run_day(tastes, layout), was_repeat }
}

pub fn Outcome.pleases(self, request: Request) -> Bool { @plan.pleases(request, @hours) }

pub fn Outcome.pleases_all(self, requests: [Request]) -> Bool {
  requests.all(request => @pleases(request))
}

// Returns each guest who went without, in the order of their numbers.
pub fn Outcome.letdowns(self, requests: [Request]) -> List<(Guest, Letdown)> {
  claim result.map(each => each.0)
    == requests.filter(request => not @plan.grants(request, @hours)).map(request => request.guest)

  requests.filter_map(request => (request.guest, try letdown_of(request, @plan, @hours)))
}

// For a try. There's none unless a cat passed the guest's spot over.
pub fn Outcome.observation_of(self, letdown: Letdown) -> Observation? {
  :at(cell, :passed_over(_, stay)) = letdown else return none
  observe(@layout[cell.hour], cell.spot, stay)
}

// For a forecast from these guesses. There are none unless a cat passed the guest's spot over.
pub fn Outcome.motives_for(self, letdown: Letdown, guesses: [Taste]) -> List<Motive> {
  :at(cell, :passed_over(cat, stay)) = letdown else return []
  scene = @hours[cell.hour].scene_for(cat, @layout[cell.hour])
  guessed_motives(guesses[Int(cat)], scene, cell.spot, stay.place)
}
