import ./seating { Activity }

const fish = Seat { supply: :fish }
const sunny_fish = Seat { ..fish, is_sunny: true }
const cushion = Seat { supply: :cushion }
const guest = Seat { has_guest: true }

// A cat passes over the sofa, and goes to the balcony.
fn seen(sofa: Seat, balcony: Seat, activity: Activity) -> Motive? {
  seats = [Seat {}, Seat {}, sofa, Seat {}, Seat {}, balcony]
  seen_motive(seats, :sofa, Stay { place: :spot(:balcony), activity })
}

test seen {
  guest, fish, :eating                           => :meal(:fish)
  Seat { ..guest, supply: :fish }, Seat { supply: :cream }, :eating => :meal(:cream)
  guest, fish, :sitting                          => :unknown(fish)
  guest, sunny_fish, :eating                     => :unknown(sunny_fish)
  Seat { ..guest, supply: :fish }, fish, :eating => :unknown(fish)
  guest, cushion, :sitting                       => :unknown(cushion)
}

// Ah-Ma is on the tatami, and Oolong passes over the sofa, which has a guest and the sun. The
// window has the sun too, and the balcony has the sun and a fish.
fn guessed(guess: Taste) -> List<Motive> {
  sun = Seat { is_sunny: true }
  seats = [sun, Seat {}, Seat { ..guest, is_sunny: true }, Seat {}, Seat {}, sunny_fish]
  scene = Scene { seats, taken: [:tatami, none, none, none, none] }
  expect guess.choose(scene) != :spot(:sofa)
  guessed_motives(guess, scene, :sofa, guess.choose(scene))
}

test guessed {
  Taste { loves: [:fish, none, none], is_shy: true, rival: :ah_ma } => [:love(:fish), :rival(:ah_ma), :shyness]
  Taste { loves: [:lap, :fish, none], rival: :ah_ma }               => [:rival(:ah_ma)]
  Taste { loves: [:sun, :fish, :lap], haunt: :balcony }             => [:love(:fish)]
  Taste { loves: [none, :sun, none], haunt: :balcony }              => [:haunt]
  Taste { loves: [:sun, none, none] }                               => [:tie]
  Taste { loves: [:sun, none, none], is_shy: true }                 => [:tie, :shyness]
  Taste { loves: [:sun, none, none], haunt: :sofa, is_shy: true }   => [:shyness]
  Taste { loves: [:cream, none, none] }                             => [:unliked(:sofa)]
  Taste { haunt: :sofa, rival: :ah_ma }                             => [:rival(:ah_ma)]
}
