import ./seating { Activity }

const fish = Seat { supply: :fish }
const sunny_fish = Seat { ..fish, is_sunny: true }
const cushion = Seat { supply: :cushion }
const guest = Seat { has_guest: true }

// A cat passes over the sofa, and goes to the balcony.
fn seen(sofa: Seat, balcony: Seat, activity: Activity) -> Motive {
  seats = [Seat {}, Seat {}, sofa, Seat {}, Seat {}, balcony]
  seen_motive(seats, :sofa, Stay { place: :spot(:balcony), activity })
}

test seen {
  guest, fish, :eating                           => :love(:fish)
  Seat { ..guest, supply: :fish }, Seat { supply: :cream }, :eating => :love(:cream)
  guest, fish, :sitting                          => :unknown(fish)
  guest, sunny_fish, :eating                     => :unknown(sunny_fish)
  Seat { ..guest, supply: :fish }, fish, :eating => :unknown(fish)
  guest, cushion, :sitting                       => :unknown(cushion)
}
