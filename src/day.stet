// One day at the café: what's asked for, the plan that the player makes, and what comes of it.
import ./cafe { Cell, Seat, Seats, Spot, Supply, Weather, hour_count, spot_count }
import ./guests { Guest, Request }
import ./seating { Seating, Stay, Tastes }

pub data Day { weather: Weather, requests: List<Request>, stock: List<Supply> }

// The table that the player fills in. A cell can hold one supply and one guest.
pub data Plan { supplies: Map<Cell, Supply> = Map(), arrivals: Map<Guest, Cell> = Map() }

pub type Refusal = none_left(Supply) | not_booked(Guest) | outside_area(Request) | spot_in_use

// Whether the plan uses no more of any supply than the day has.
pub spec fn Day.can_supply(self, plan: Plan) -> Bool {
  every supply: Supply {
    plan.supplies.values().count_of(supply) <= @stock.count_of(supply)
  }
}

// Whether everyone in the plan has booked, and spends their whole visit in their spots and hours.
pub spec fn Day.can_seat(self, plan: Plan) -> Bool {
  every guest, arrival in plan.arrivals {
    any request in @requests { request.guest == guest and request.fits_visit_from(arrival) }
  }
}

// Whether no two guests are ever in one cell.
pub spec fn Day.keeps_guests_apart(self, plan: Plan) -> Bool {
  every cell: Cell {
    every i in 0..@requests.size {
      every j in 0..i {
        not (plan.seats(@requests[i], cell) and plan.seats(@requests[j], cell))
      }
    }
  }
}

// Whether a visit that starts in this cell would meet nobody who's in the plan.
pub spec fn Day.has_room_for(self, request: Request, arrival: Cell, plan: Plan) -> Bool {
  every cell: Cell {
    if request.covers(arrival, cell) {
      every other in @requests { not plan.seats(other, cell) }
    }
  }
}

pub spec fn Day.allows(self, plan: Plan) -> Bool {
  @can_supply(plan) and @can_seat(plan) and @keeps_guests_apart(plan)
}

pub spec fn Day.books_each_guest_once(self) -> Bool {
  every i in 0..@requests.size {
    every j in 0..i { @requests[i].guest != @requests[j].guest }
  }
}

// Whether each visit in the plan is over by closing time.
pub spec fn Day.has_time_for(self, plan: Plan) -> Bool {
  every request in @requests {
    if plan.arrivals.get(request.guest) is some(arrival) {
      arrival.hour + request.wish.hours() <= hour_count
    }
  }
}

pub fn Day.supplies_left(self, plan: Plan, supply: Supply) -> Int {
  claim result == @stock.count_of(supply) - plan.supplies.values().count_of(supply)

  @stock.count(stocked => stocked == supply) - plan.supplies.count((_, used) => used == supply)
}

// Returns why the plan can't be carried out, if it can't. It may leave guests and supplies out.
pub fn Day.refusal(self, plan: Plan) -> Refusal? {
  claim if result is none { @allows(plan) }

  // Nothing else is refused.
  claim if @books_each_guest_once() and @allows(plan) { result is none }

  for supply in Supply.all {
    if @supplies_left(plan, supply) < 0 { return :none_left(supply) }
  }

  for guest, arrival in plan.arrivals {
    request = @requests.first_where(booked => booked.guest == guest) else return :not_booked(guest)
    if not request.can_start_at(arrival) { return :outside_area(request) }
  }

  // If two visits overlap, one of them begins during the other.
  for _, arrival in plan.arrivals {
    if @requests.count(request => plan.has_guest_at(request, arrival)) > 1 { return :spot_in_use }
  }

  none
}

// Whether the plan has this guest in the cell, for either hour of their visit.
pub spec fn Plan.seats(self, request: Request, cell: Cell) -> Bool {
  @arrivals.get(request.guest) is some(arrival)
    and arrival.spot == cell.spot
    and (arrival.hour == cell.hour
      or (arrival.hour + 1 == cell.hour and request.wish.takes_two_hours()))
}

pub fn Plan.has_guest_at(self, request: Request, cell: Cell) -> Bool {
  claim result == @seats(request, cell)

  @arrivals.get(request.guest) is some(arrival) and request.covers(arrival, cell)
}

// Whether every cell has the same supply and the same guest in both plans.
pub spec fn Day.looks_the_same(self, a: Plan, b: Plan) -> Bool {
  every cell: Cell {
    a.supplies.get(cell) == b.supplies.get(cell)
      and every request in @requests { a.seats(request, cell) == b.seats(request, cell) }
  }
}

pub proof fn Day.equal_plans_look_the_same(self, a: Plan, b: Plan) {
  require @can_seat(a), @can_seat(b)
  claim (a == b) == @looks_the_same(a, b)
}

spec fn seat_in(layout: [Seats; hour_count], cell: Cell) -> Seat {
  layout[cell.hour][Int(cell.spot)]
}

pub proof fn same_seats(a: [Seats; hour_count], b: [Seats; hour_count]) {
  require every cell: Cell { seat_in(a, cell) == seat_in(b, cell) }
  claim a == b

  prove every hour in 0..hour_count {
    every spot in Spot.all {
      seat_in(a, Cell { spot, hour }) == seat_in(b, Cell { spot, hour })
    }
  }
}

// Returns what each spot offers at each hour.
pub fn Day.lay_out(self, plan: Plan) -> [Seats; hour_count] {
  proved require @has_time_for(plan)
  claim never panics

  // The cats find in each cell just what the player put there, and the sun that the table shows.
  claim every cell: Cell {
    seat_in(result, cell) == Seat {
      is_sunny: @weather.shines_on(cell),
      supply: plan.supplies.get(cell),
      has_guest: any request in @requests { plan.seats(request, cell) },
    }
  }

  var layout = [[Seat {}; spot_count]; hour_count]
  for hour in 0..hour_count {
    for spot in Spot.all {
      layout[hour][Int(spot)].is_sunny = @weather.shines_on(Cell { spot, hour })
    }
  }

  for cell, supply in plan.supplies {
    invariant every each: Cell {
      seat_in(layout, each) == Seat {
        is_sunny: @weather.shines_on(each),
        supply: if _rest.has(each) { none } else { plan.supplies.get(each) },
      }
    }

    layout[cell.hour][Int(cell.spot)].supply = supply
  }

  for at, request in @requests {
    // The guests so far are in their cells, and nothing else has changed.
    invariant every each: Cell {
      seat_in(layout, each) == Seat {
        is_sunny: @weather.shines_on(each),
        supply: plan.supplies.get(each),
        has_guest: any earlier in @requests[..at] { plan.seats(earlier, each) },
      }
    }

    arrival = plan.arrivals.get(request.guest) else continue
    spec before = layout
    for hour in arrival.hour..arrival.hour + request.wish.hours() {
      invariant every each: Cell {
        seat_in(layout, each) == Seat {
          ..seat_in(before, each),
          has_guest: seat_in(before, each).has_guest
            or (each.spot == arrival.spot and arrival.hour <= each.hour < hour),
        }
      }

      layout[hour][Int(arrival.spot)].has_guest = true
    }
  }

  layout
}

// Returns where the cats are at each hour. It depends on nothing but its arguments.
pub fn run_day(tastes: Tastes, layout: [Seats; hour_count]) -> List<Seating> uses nothing {
  claim never panics

  // Every cat has a place at every hour.
  claim result.size == hour_count and every seating in result { seating.stays.size == tastes.size }
  claim every hour, seating in result { seating.was_chosen_by(tastes, layout[hour]) }

  // A cat that's due to sleep is asleep in the same spot an hour later.
  claim every hour in 1..result.size {
    every cat, stay in result[hour - 1].stays {
      if stay.sleep_ahead > 0 {
        result[hour].stays[cat]
          == Stay { place: stay.place, activity: :napping, sleep_ahead: stay.sleep_ahead - 1 }
      }
    }
  }

  // A cat eats exactly when it's awake by a snack that it loves.
  claim every hour, seating in result {
    every cat, stay in seating.stays {
      (stay.activity is :eating)
        == (stay.activity is not :napping and tastes[cat].has_meal_in(layout[hour], stay.place))
    }
  }

  // It sleeps where it ate for just as long as its naps last, and at no other time.
  claim every hour, seating in result {
    every cat, stay in seating.stays {
      (stay.activity is :napping) == any meal in 0..hour {
        result[meal].stays[cat].activity is :eating
          and hour - meal <= tastes[cat].nap_hours
          and result[meal].stays[cat].place == stay.place
      }
    }
  }

  var seating = Seating.overnight(tastes), hours = List<Seating>()
  for seats in layout {
    seating = seating.next(tastes, seats)
    hours.push(seating)
  }

  hours
}

pub spec fn Plan.grants(self, request: Request, hours: [Seating]) -> Bool {
  @arrivals.get(request.guest) is some(arrival) and request.wish.comes_true(arrival, hours)
}

// A guest who was left out of the plan goes without.
pub fn Plan.pleases(self, request: Request, hours: [Seating]) -> Bool {
  claim result == @grants(request, hours)

  @arrivals.get(request.guest) is some(arrival) and request.wish.is_met(arrival, hours)
}

pub fn Day.is_solved_by(self, plan: Plan, tastes: Tastes) -> Bool {
  proved require @books_each_guest_once()
  claim never panics
  claim result
    == (@allows(plan)
      and every request in @requests { plan.grants(request, run_day(tastes, @lay_out(plan))) })

  if @refusal(plan) is not none { return false }
  hours = run_day(tastes, @lay_out(plan))
  @requests.all(request => plan.pleases(request, hours))
}
