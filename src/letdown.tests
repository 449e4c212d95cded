import ./cafe { Hour, Seat, Seats, Supply }
import ./day { run_day }
import ./guests { Area }
import ./taste { Taste }

// Mrs Lin has this wish, and sits down in this cell.
fn letdown_at(arrival: Cell, wish: Wish, hours: [Seating]) -> Letdown? {
  request = Request { guest: :lin, wish, area: Area { first: arrival, last: arrival } }
  plan = Plan { arrivals: Map.of_pairs([(request.guest, arrival)]) }
  letdown = letdown_of(request, plan, hours)
  expect (letdown is none) == plan.pleases(request, hours)
  expect letdown_of(request, Plan {}, hours) == :not_seated
  letdown
}

const cats = [
  Taste { loves: [:cushion, none, none], haunt: :window },
  Taste { loves: [:fish, none, none], haunt: :sofa },
  Taste { haunt: :tatami },
]

// Oolong eats on the tatami in hour 1, and sleeps there in hour 2, when it has a cushion. Ah-Ma
// takes the sofa in hour 4. Otherwise the cats are in their haunts, if those are free.
fn mishap_at(spot: Spot, hour: Hour, wish: Wish) -> (Int, Mishap)? {
  var layout = [[Seat {}; 6]; 6]
  for (at, where_to, supply) in [
    (1, Spot.tatami, Supply.fish),
    (2, :tatami, :cushion),
    (4, :sofa, :cushion),
  ] {
    layout[at][Int(where_to)].supply = supply
  }

  :at(cell, mishap) = try letdown_at(Cell { spot, hour }, wish, run_day(copy cats[..], layout))
    else panic("she was seated")
  expect cell.spot == spot
  (cell.hour, mishap)
}

const on_window = Stay { place: :spot(:window) }
const ah_ma_awake = Holder { cat: :ah_ma, is_asleep: false }
const oolong_asleep = Holder { cat: :oolong, is_asleep: true }

test mishap_at {
  :counter, 0, :peace                  => none
  :tatami, 2, :peace                   => (2, :cat_came(:oolong))
  :tatami, 1, :treat(:oolong)          => none
  :tatami, 2, :treat(:oolong)          => (2, :wrong_activity(:oolong, :napping))
  :tatami, 1, :sketch(:oolong)         => (1, :wrong_activity(:oolong, :eating))
  :window, 2, :company(:oolong)        => (2, :asleep_elsewhere(:oolong, :spot(:tatami)))
  :tatami, 2, :company(:ah_ma)         => (2, :spot_taken(oolong_asleep, :ah_ma, :spot(:window)))
  :tatami, 1, :company(:ah_ma)         => (1, :passed_over(:ah_ma, on_window))
  :sofa, 3, :long_visit(:oolong)       => (4, :spot_taken(ah_ma_awake, :oolong, :loft))
  :sofa, 3, :two_cats(:oolong, :ah_ma) => none
  :sofa, 3, :two_cats(:ah_ma, :oolong) => (3, :passed_over(:ah_ma, on_window))
}

// A plain version of the list of reasons, for one hour. It finds who had the spot in the scene that
// the cat chose from.
fn plain_mishap(now: Seating, seats: Seats, spot: Spot, wish: Wish, nth: Int) -> Mishap? {
  there = Cat.all.filter(cat => now.stays[Int(cat)].place == :spot(spot))
  if wish is :peace { return :cat_came(try there.first()) }

  cat = wish.cats()[if wish is :two_cats(_, _) { nth } else { 0 }]
  stay = now.stays[Int(cat)]
  if there.has(cat) {
    is_wrong = (wish is :sketch(_) and stay.activity != :napping)
      or (wish is :treat(_) and stay.activity != :eating)
    return if is_wrong { :wrong_activity(cat, stay.activity) } else { none }
  }

  if stay.activity == :napping { return :asleep_elsewhere(cat, stay.place) }
  holder = now.scene_for(cat, seats).sitter(spot) else return :passed_over(cat, stay)
  is_asleep = now.stays[Int(holder)].activity == :napping
  :spot_taken(Holder { cat: holder, is_asleep }, cat, stay.place)
}

test "a letdown agrees with a plain version" (tastes: [Taste; 5], layout: [Seats; 6], wish: Wish) {
  hours = run_day(copy tastes[..], layout)
  for spot in Spot.all {
    for start in 0..=6 - wish.hours() {
      var expected: Letdown? = none
      for hour in reverse start..start + wish.hours() {
        if plain_mishap(hours[hour], layout[hour], spot, wish, hour - start) is some(mishap) {
          expected = :at(Cell { spot, hour }, mishap)
        }
      }

      expect letdown_at(Cell { spot, hour: start }, wish, hours) == expected
    }
  }
}
