import ./seating { Activity }

const fish = Seat { supply: :fish }
const sunny_fish = Seat { ..fish, is_sunny: true }
const cushion = Seat { supply: :cushion }
const guest = Seat { has_guest: true }

// A cat passes over the sofa, and goes to the balcony.
fn seen(sofa: Seat, balcony: Seat, activity: Activity) -> Observation? {
  seats = [Seat {}, Seat {}, sofa, Seat {}, Seat {}, balcony]
  observe(seats, :sofa, Stay { place: :spot(:balcony), activity })
}

test seen {
  guest, fish, :eating                           => :meal(:fish)
  Seat { ..guest, supply: :fish }, Seat { supply: :cream }, :eating => :meal(:cream)
  guest, fish, :sitting                          => :offered(fish)
  guest, sunny_fish, :eating                     => :offered(sunny_fish)
  Seat { ..guest, supply: :fish }, fish, :eating => :offered(fish)
  guest, cushion, :sitting                       => :offered(cushion)
}
