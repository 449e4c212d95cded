// Invents a day, working backward: it makes a plan, runs it, and has the guests ask for whatever
// happened to them. It then tries small changes, and keeps those that make a better puzzle.
import random { Rng }
import ./cafe { Cat, Cell, Spot, Supply, hour_count, spot_count }
import ./day { Day, Plan, run_day, same_seats }
import ./guests { Area, Guest, Request, Wish }
import ./puzzle { Puzzle }
import ./season { DayNumber, Level, Seed, level_of, pick }
import ./seating { Seating, Tastes }

part proofs/dealer

const changes_to_try = 1000

// `tastes` has the cats that have moved in by this day.
pub fn deal_day(seed: Seed, number: DayNumber, tastes: Tastes) -> Puzzle {
  // Every seed gives a day, with all its guests.
  claim never panics
  claim result.tastes == tastes and result.day.requests.size == level_of(number).guests

  level = level_of(number)
  var rng = random.stream(seed, number)
  var best = first_draft(edit rng, level).to_puzzle(tastes)
    else panic("some wish fits any visit of one hour")
  var best_score = interest(best, number)
  for _ in 0..changes_to_try {
    invariant best.tastes == tastes and is_complete(best.day, best.solution, level)

    var draft = Draft { day: best.day, plan: best.solution }
    draft.change(edit rng, level)
    puzzle = draft.to_puzzle(tastes) else continue
    score = interest(puzzle, number)
    if score >= best_score { (best, best_score) = (puzzle, score) }
  }

  spec dealt = best
  day = with_spares(best.day, level.spares)
  proof same_visits_go_alike(dealt.day, day, dealt.solution)
  Puzzle.checked(tastes, day, best.solution) else panic("more supplies can't spoil a solution")
}

// Until `to_puzzle` has run the plan, a wish only stands for a kind of visit.
data Draft { day: Day, plan: Plan }

fn first_draft(edit rng: Rng, level: Level) -> Draft {
  proved require 1 <= level.guests <= spot_count and level.supplies >= 1
  claim is_complete(result.day, result.plan, level)
  claim cannot_fail(result.day, result.plan)

  var draft = Draft { day: Day { weather: level.weather, requests: [], stock: [] }, plan: Plan {} }
  guests = rng.sample(Guest.all, level.guests)
  for i, guest in guests {
    invariant draft.day.requests.size == i
    invariant every j, request in draft.day.requests {
      request.guest == guests[j]
        and request.wish is :peace
        and draft.plan.arrivals.get(request.guest) is some(seated)
        and Int(seated.spot) == j
        and request.fits_visit_from(seated)
    }

    // A spot each, so that no two visits overlap.
    arrival = Cell { spot: Spot.all[i], hour: rng.below(hour_count) }
    draft.day.requests.push(Request {
      guest,
      wish: :peace,
      area: area_around(edit rng, arrival, 1),
    })

    draft.plan.arrivals[guest] = arrival
  }

  while draft.plan.supplies.size < level.supplies { draft.add_supply(edit rng) }
  draft
}

fn Draft.change(edit self, edit rng: Rng, level: Level) {
  proved require is_complete(@day, @plan, level)
  claim is_complete(@day, @plan, level)

  if rng.below(2) == 0 { @move_guest(edit rng) }
  if rng.below(3) > 0 {
    _ = @plan.supplies.swap_remove(pick(edit rng, @plan.supplies.keys()))
    while @plan.supplies.size < level.supplies { @add_supply(edit rng) }
  }
}

fn Draft.move_guest(edit self, edit rng: Rng) {
  proved require can_be_run(@day, @plan) and @day.requests.size >= 1
  claim can_be_run(@day, @plan) and @day.requests.size == old @day.requests.size
  claim identical(@plan.supplies, old @plan.supplies)

  edit request = @day.requests[rng.below(@day.requests.size)]
  request.wish = pick(edit rng, [Wish.peace, :treat(:ah_ma), :long_visit(:ah_ma)])
  hours = request.wish.hours()
  arrival = Cell { spot: pick(edit rng, Spot.all), hour: rng.between(0, hour_count - hours) }
  request.area = area_around(edit rng, arrival, hours)
  @plan.arrivals[request.guest] = arrival
}

// A supply is likeliest to matter near the time of a visit, and often in the guest's own spot.
fn Draft.add_supply(edit self, edit rng: Rng) {
  proved require @plan.arrivals.size >= 1
  claim identical(@day, old @day) and identical(@plan.arrivals, old @plan.arrivals)

  arrival = pick(edit rng, @plan.arrivals.values())
  hour = rng.between(max(arrival.hour - 1, 0), min(arrival.hour + 1, hour_count - 1))
  spot = if rng.below(2) == 0 { arrival.spot } else { pick(edit rng, Spot.all) }
  @plan.supplies[Cell { spot, hour }] = pick(edit rng, [Supply.cushion, :cushion, :fish, :cream])
}

// Returns two spots, and one hour more than the visit needs, with the visit somewhere inside.
fn area_around(edit rng: Rng, arrival: Cell, hours: Size) -> Area {
  proved require 1 <= hours <= 2 and arrival.hour + hours <= hour_count
  claim result.has(arrival) and arrival.hour + hours - 1 <= result.last.hour

  row = rng.between(max(Int(arrival.spot) - 1, 0), min(Int(arrival.spot), spot_count - 2))
  hour = rng.between(max(arrival.hour - 1, 0), min(arrival.hour, hour_count - 1 - hours))
  Area {
    first: Cell { spot: Spot.all[row], hour },
    last: Cell { spot: Spot.all[row + 1], hour: hour + hours },
  }
}

// Returns none if guests overlap, or a visit goes in a way that nobody would ask for.
fn Draft.to_puzzle(take self, tastes: Tastes) -> Puzzle? {
  proved require can_be_run(@day, @plan)
  claim if cannot_fail(old @day, old @plan) { result is not none }
  claim if result is some(puzzle) {
    puzzle.tastes == tastes
      and identical(puzzle.solution, old @plan)
      and puzzle.day.requests.size == old @day.requests.size
  }

  spec plan = @plan
  var day = Day { ..@day, stock: @plan.supplies.values() }
  spec drafted = day
  hours = run_day(tastes, day.lay_out(@plan))
  for at, edit request in day.requests {
    invariant every granted in day.requests[..at] { plan.grants(granted, hours) }

    arrival = @plan.arrivals.get(request.guest) else panic("a draft seats every guest")
    request.wish = try wish_granted(request.wish, arrival, hours)
  }

  proof same_visits_go_alike(drafted, day, plan)
  Puzzle.checked(tastes, day, @plan)
}

// Returns a wish that comes true in this cell, and takes as long as `kind` does.
fn wish_granted(kind: Wish, arrival: Cell, hours: [Seating]) -> Wish? {
  proved require arrival.hour + kind.hours() <= hours.size
  claim result is not none or kind.takes_two_hours()
  claim if result is some(wish) {
    wish.comes_true(arrival, hours) and wish.takes_two_hours() == kind.takes_two_hours()
  }

  sitter = hours[arrival.hour].sitter(arrival.spot)
  if kind.hours() == 2 {
    (cat, next) = (try sitter, try hours[arrival.hour + 1].sitter(arrival.spot))
    return if cat == next { :long_visit(cat) } else { :two_cats(cat, next) }
  }

  cat = sitter else return Wish.peace
  match hours[arrival.hour].stay_of(cat).activity {
    :napping => :sketch(cat)
    :eating if kind is :treat(_) => :treat(cat)
    :eating | :sitting => :company(cat)
  }
}

// Scores a puzzle. In a good one no guest is pleased for nothing, every supply matters, about a
// third of them work by drawing a cat elsewhere, and there's variety.
fn interest(puzzle: Puzzle, number: DayNumber) -> Int {
  requests = puzzle.day.requests
  needed = puzzle.solution.supplies.keys().filter(cell => is_needed(puzzle, cell))
  decoys = needed.count(cell => is_decoy(puzzle, cell))
  wanted = Cat.all.filter(cat => requests.any(request => request.wish.cats().has(cat)))
  debuts = Set.of(requests.map(request => debut(request.wish)))

  var score = 8 * requests.count(request => takes_supplies(puzzle, request)) + 4 * needed.size
  score -= 2 * (decoys - puzzle.solution.supplies.size / 3).abs()
  score += 2 * min(wanted.size, requests.size)
  score += min(debuts.size, 3) + Set.of(puzzle.day.stock).size
  score -= 20 * requests.count(request => debut(request.wish) > number)
  if debuts.has(number) { score += 3 }
  if wanted.any(cat => Int(cat) == puzzle.tastes.size - 1) { score += 1 }
  score
}

// The first days each bring one new kind of wish, the simplest first.
table debut(wish: Wish) -> DayNumber {
  :company(_)     => 1
  :treat(_)       => 2
  :sketch(_)      => 3
  :long_visit(_)  => 4
  :peace          => 5
  :two_cats(_, _) => 6
}

fn is_decoy(puzzle: Puzzle, cell: Cell) -> Bool {
  not puzzle.solution.arrivals.any((_, arrival) => arrival.spot == cell.spot)
}

fn is_needed(puzzle: Puzzle, cell: Cell) -> Bool {
  var plan = copy puzzle.solution
  _ = plan.supplies.swap_remove(cell)
  not puzzle.day.is_solved_by(plan, puzzle.tastes)
}

// Returns whether a guest who had the café to themselves would go without unless supplies were
// used.
fn takes_supplies(puzzle: Puzzle, request: Request) -> Bool {
  proved require puzzle.day.requests.has(request)

  not request.starts().any(arrival => {
    plan = Plan { arrivals: Map.of_pairs([(request.guest, arrival)]) }
    plan.pleases(request, run_day(puzzle.tastes, puzzle.day.lay_out(plan)))
  })
}

// Each spare is of the kind that's scarcest, so that the stock doesn't give the solution away.
fn with_spares(take day: Day, count: Size) -> Day {
  claim result.weather == old day.weather and result.requests == old day.requests
  claim every supply: Supply {
    result.stock.count_of(supply) >= (old day.stock).count_of(supply)
  }

  var stocked = day
  for _ in 0..count {
    scarcest = Supply.all.min_by(supply => stocked.supplies_left(Plan {}, supply))
    stocked.stock.push(scarcest else panic("there are three kinds of supply"))
  }

  stocked
}
