// Why a deal can't fail.
part of dealer

// Whether all the level's guests have booked and are seated, and there's a supply to move.
spec fn is_complete(day: Day, plan: Plan, level: Level) -> Bool {
  day.requests.size == level.guests
    and level.guests >= 1
    and plan.supplies.size >= 1
    and level.supplies >= 1
    and can_be_run(day, plan)
}

spec fn can_be_run(day: Day, plan: Plan) -> Bool {
  day.books_each_guest_once()
    and day.has_time_for(plan)
    and every request in day.requests { plan.arrivals.has(request.guest) }
}

// Whether the guests keep apart and to their bookings, in visits of one hour. Whatever the cats do
// then, each guest could have wished for it.
spec fn cannot_fail(day: Day, plan: Plan) -> Bool {
  day.can_seat(plan)
    and day.keeps_guests_apart(plan)
    and every request in day.requests { not request.wish.takes_two_hours() }
}

// Whether two days differ only in their stock, and in what the guests hope for from their visits.
spec fn has_same_visits(day: Day, other: Day) -> Bool {
  day.weather == other.weather
    and day.requests.size == other.requests.size
    and every i, request in day.requests {
      request.guest == other.requests[i].guest
        and request.area == other.requests[i].area
        and request.wish.takes_two_hours() == other.requests[i].wish.takes_two_hours()
    }
}

proof fn same_visits_go_alike(day: Day, other: Day, plan: Plan) {
  require has_same_visits(other, day), can_be_run(day, plan)
  claim can_be_run(other, plan)
  claim if day.can_seat(plan) { other.can_seat(plan) }
  claim if day.keeps_guests_apart(plan) { other.keeps_guests_apart(plan) }
  claim other.lay_out(plan) == day.lay_out(plan)

  proof same_seats(other.lay_out(plan), day.lay_out(plan))
}
