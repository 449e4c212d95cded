import ./cafe { Seat }

const cats: Tastes = [
  Taste { loves: [:cushion, :sun, none], haunt: :balcony },
  Taste { loves: [:fish, :sun, none], haunt: :sofa, nap_hours: 2 },
  Taste { loves: [:lap, none, none], haunt: :sofa },
]

fn offering(offers: [(Spot, Seat)]) -> Seats {
  var seats = [Seat {}; 6]
  for (spot, seat) in offers { seats[Int(spot)] = seat }
  seats
}

fn places(seating: Seating) -> List<Place> { seating.stays.map(stay => stay.place) }

test "one cushion unseats them all" {
  sun = (Spot.window, Seat { is_sunny: true })
  without = Seating.overnight(cats).next(cats, offering([sun]))
  expect places(without) == [:spot(:window), :spot(:sofa), :loft]

  cushioned = without.next(cats, offering([sun, (:counter, Seat { supply: :cushion })]))
  expect places(cushioned) == [:spot(:counter), :spot(:window), :spot(:sofa)]
}

test "a junior that has eaten keeps its spot from a senior until it wakes" {
  var seating = Seating.overnight(cats).next(cats, offering([(:tatami, Seat { supply: :fish })]))
  expect seating.stay_of(:oolong).activity is :eating

  cushion = offering([(:tatami, Seat { supply: :cushion })])
  for _ in 0..2 {
    seating = seating.next(cats, cushion)
    expect seating.sitter(:tatami) == :oolong and seating.stay_of(:oolong).activity is :napping
  }

  expect seating.next(cats, cushion).sitter(:tatami) == :ah_ma
}

test "a sleeping cat doesn't eat a second snack" {
  fish = offering([(:tatami, Seat { supply: :fish })])
  seating = Seating.overnight(cats).next(cats, fish).next(cats, fish)
  expect seating.stay_of(:oolong)
    == Stay { place: :spot(:tatami), activity: :napping, sleep_ahead: 1 }
}

test "the loft has room for every cat" {
  aloof = List.filled(5, Taste {})
  expect places(Seating.overnight(aloof).next(aloof, offering([]))) == List.filled(5, Place.loft)
}
