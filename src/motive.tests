// Ah-Ma is on the tatami, and Oolong passes over the sofa, which has a guest and the sun. The
// window has the sun too, and the balcony has the sun and a fish.
fn guessed(guess: Taste) -> List<Motive> {
  sun = Seat { is_sunny: true }
  seats = [
    sun,
    Seat {},
    Seat { ..sun, has_guest: true },
    Seat {},
    Seat {},
    Seat { ..sun, supply: :fish },
  ]
  scene = Scene { seats, taken: [:tatami, none, none, none, none] }
  expect guess.choose(scene) != :spot(:sofa)
  guessed_motives(guess, scene, :sofa, guess.choose(scene))
}

test guessed {
  Taste { loves: [:fish, none, none], is_shy: true, rival: :ah_ma } => [:love(:fish), :rival(:ah_ma), :shyness]
  Taste { loves: [:lap, :fish, none], rival: :ah_ma }               => [:rival(:ah_ma)]
  Taste { loves: [:sun, :fish, :lap], haunt: :balcony }             => [:love(:fish)]
  Taste { loves: [none, :sun, none], haunt: :balcony }              => [:haunt]
  Taste { loves: [:sun, none, none] }                               => [:tie]
  Taste { loves: [:sun, none, none], is_shy: true }                 => [:tie, :shyness]
  Taste { loves: [:sun, none, none], haunt: :sofa, is_shy: true }   => [:shyness]
  Taste { loves: [:cream, none, none] }                             => [:unliked(:sofa)]
  Taste { haunt: :sofa, rival: :ah_ma }                             => [:rival(:ah_ma)]
}
