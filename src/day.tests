import ./cafe { Hour }
import ./guests { Area, Wish }
import ./taste { Lure, Taste }

const cats: Tastes = [
  Taste { loves: [:cushion, :lap, none], haunt: :window },
  Taste { loves: [:fish, :cushion, none], haunt: :sofa, is_shy: true },
]

fn at(spot: Spot, hour: Hour) -> Cell { Cell { spot, hour } }

// Both guests will sit on the sofa or the tatami, in the second to fourth hours.
fn day_for(wishes: [Wish]) -> Day {
  area = Area { first: at(:sofa, 1), last: at(:tatami, 3) }
  var requests = List<Request>()
  for i, wish in wishes { requests.push(Request { guest: Guest.all[i], wish, area }) }
  Day { weather: :plum_rain, requests, stock: [:cushion, :fish] }
}

fn plan_of(supplies: [(Cell, Supply)], arrivals: [(Guest, Cell)]) -> Plan {
  Plan { supplies: Map.of_pairs(supplies), arrivals: Map.of_pairs(arrivals) }
}

// Lin sits down on the tatami in the third hour.
fn is_granted(wish: Wish, supplies: List<(Cell, Supply)>) -> Bool {
  day_for([wish]).is_solved_by(plan_of(supplies, [(:lin, at(:tatami, 2))]), cats)
}

test is_granted {
  :company(:ah_ma), []                              => true
  :company(:oolong), []                             => false
  :long_visit(:ah_ma), []                           => true
  :long_visit(:ah_ma), [(at(:window, 3), :cushion)] => false
  :peace, []                                        => false
  :peace, [(at(:window, 2), :cushion)]              => true
  :sketch(:ah_ma), []                               => false
  :sketch(:oolong), [(at(:tatami, 1), :fish)]       => true
  :treat(:oolong), [(at(:tatami, 1), :fish)]        => false
  :treat(:ah_ma), [(at(:tatami, 2), :fish)]         => false
  :two_cats(:oolong, :ah_ma), [(at(:tatami, 1), :fish)] => true
  :two_cats(:ah_ma, :oolong), [(at(:tatami, 1), :fish)] => false
  :two_cats(:oolong, :ah_ma), [(at(:tatami, 1), :fish), (at(:sofa, 3), :cushion)] => false
}

test "a guest can watch a cat eat" {
  plan = plan_of([(at(:sofa, 1), :fish)], [(:lin, at(:sofa, 1))])
  expect day_for([:treat(:ah_ma)]).is_solved_by(plan, [Taste { loves: [:fish, none, none] }])
}

test "a guest who isn't seated isn't pleased, even one who wanted no cat" {
  expect not day_for([:peace]).is_solved_by(Plan {}, cats)
}

test "a plan can't use more than the stock, even if that would please everyone" {
  day = day_for([:company(:ah_ma)])
  seated = [(Guest.lin, at(:sofa, 1))]
  greedy = plan_of([(at(:sofa, 0), :cushion), (at(:sofa, 1), :cushion)], seated)
  expect day.refusal(greedy) == :none_left(:cushion) and not day.is_solved_by(greedy, cats)
  expect day.refusal(plan_of([(at(:sofa, 0), :cream)], seated)) == :none_left(:cream)
}

test "a whole visit has to fall within the guest's spots and hours" {
  day = day_for([:long_visit(:ah_ma)])
  arrival = at(each(Spot.all), each(0..6))
  fits = arrival.spot is :sofa | :tatami and arrival.hour is 1 | 2
  expected: Refusal? = if fits { none } else { :outside_area(day.requests[0]) }
  expect day.refusal(plan_of([], [(:lin, arrival)])) == expected
}

test "guests can follow one another in a spot, but can't share it" {
  day = day_for([:long_visit(:ah_ma), :peace])
  lin = (Guest.lin, at(:sofa, 1))
  expect day.refusal(plan_of([], [lin, (:chen, at(:sofa, each(1, 2)))])) == :spot_in_use
  expect day.refusal(plan_of([], [lin, (:chen, each(at(:sofa, 3), at(:tatami, 1)))])) is none
  expect day.refusal(plan_of([], [(:su, at(:sofa, 1))])) == :not_booked(:su)
}

// A plain version of the rules on the help screen. Spots are numbered from 0, and -1 is the loft.

// Returns the spots that pass the test, or all of them if none does.
fn prefer(spots: List<Int>, is_better: fn(Int) -> Bool) -> List<Int> {
  if spots.any(is_better) { spots.filter(is_better) } else { copy spots }
}

fn model_offers(seat: Seat, lure: Lure?) -> Bool {
  (lure == :sun and seat.is_sunny)
    or (lure == :lap and seat.has_guest)
    or (lure is some(loved) and seat.supply?.name == loved.name)
}

fn model_choice(taste: Taste, seats: Seats, spots_of_cats: [Int]) -> Int {
  rival_spot = if taste.rival is some(rival) { spots_of_cats[Int(rival)] } else { -1 }
  haunt = if taste.haunt is some(spot) { Int(spot) } else { -1 }
  var spots = [0, 1, 2, 3, 4, 5].filter(spot => {
    not spots_of_cats.has(spot)
      and not (rival_spot >= 0 and (spot == rival_spot - 1 or spot == rival_spot + 1))
      and not (taste.is_shy and seats[spot].has_guest)
      and (spot == haunt or taste.loves.any(lure => model_offers(seats[spot], lure)))
  })

  for lure in taste.loves {
    spots = prefer(spots, spot => model_offers(seats[spot], lure))
  }

  prefer(spots, spot => spot == haunt).first() else -1
}

fn expect_plain_day(hours: [Seating], tastes: [Taste; 5], layout: [Seats; 6]) {
  var spots = [-1; 5], wakes_at = [0; 5]
  for hour, seats in layout {
    for cat in 0..5 {
      if wakes_at[cat] <= hour { spots[cat] = -1 }
    }

    for cat, taste in tastes {
      var doing = "napping"
      if wakes_at[cat] <= hour {
        spots[cat] = model_choice(taste, seats, spots)
        eats = spots[cat] >= 0 and [Lure.fish, :cream].any(snack => {
          taste.loves.has(snack) and model_offers(seats[spots[cat]], snack)
        })

        doing = if eats { "eating" } else { "sitting" }
        if eats { wakes_at[cat] = hour + 1 + taste.nap_hours }
      }

      stay = hours[hour].stays[cat]
      expect (if stay.place is :spot(spot) { Int(spot) } else { -1 }) == spots[cat]
      expect stay.activity.name == doing
    }
  }
}

test "a day agrees with a plain version" (tastes: [Taste; 5], layout: [Seats; 6]) {
  expect_plain_day(run_day(copy tastes[..], layout), tastes, layout)
}

type Visits = List<(Wish, Cell)> where it.size <= 4

test "a plan's day agrees with a plain version" (
  tastes: [Taste; 5],
  supplies: List<(Cell, Supply)>,
  visits: Visits,
) {
  var layout = [[Seat {}; 6]; 6], day = Day { weather: :clear, requests: [], stock: [] }
  var plan = plan_of(supplies, [])
  for hour in 0..6 { layout[hour][hour].is_sunny = true }
  for (cell, supply) in supplies { layout[cell.hour][Int(cell.spot)].supply = supply }

  for i, (wish, arrival) in visits {
    area = Area { first: at(:window, 0), last: at(:balcony, 5) }
    day.requests.push(Request { guest: Guest.all[i], wish, area })

    // A guest whose visit would run past closing time is left out.
    last_hour = arrival.hour + if wish is :long_visit(_) | :two_cats(_, _) { 1 } else { 0 }
    if last_hour == 6 { continue }
    plan.arrivals[Guest.all[i]] = arrival
    for hour in [arrival.hour, last_hour] { layout[hour][Int(arrival.spot)].has_guest = true }
  }

  expect day.lay_out(plan) == layout
  expect_plain_day(run_day(copy tastes[..], day.lay_out(plan)), tastes, layout)
}
