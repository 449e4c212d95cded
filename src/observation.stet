// What anyone could see of a cat that passed over a guest's spot in a try. That's never a cause,
// since a rival or shyness may have kept the cat from a spot that it liked better.
import ./cafe { Seat, Seats, Spot }
import ./seating { Stay, settle }
import ./taste { Lure, Scene, Taste, lures_at, offers }

pub type Observation =
  | meal(Lure)     // which it ate, whatever it went for
  | offered(Seat)  // what there was where it went

// A meal is told only if it's all that the place had, and the guest's spot didn't have it. Returns
// none for the loft, which has nothing to see.
pub fn observe(seats: Seats, passed: Spot, stay: Stay) -> Observation? {
  claim (result is none) == (stay.place is :loft)

  :spot(chosen) = stay.place else return none
  seat = seats[Int(chosen)]
  if stay.activity is :eating and lures_at(seat) is [only] and not only.is_at(seats[Int(passed)]) {
    return :meal(only)
  }

  :offered(seat)
}

// A snack that's named for a try is a real love, and nothing else that the cat loves was there.
pub proof fn meal_is_a_real_love(taste: Taste, scene: Scene, passed: Spot) {
  claim if observe(scene.seats, passed, settle(taste, scene)) is some(:meal(lure)) {
    taste.loves.has(lure)
      and not offers(scene.seats[Int(passed)], lure)
      and taste.choose(scene) is :spot(chosen)
      and every other: Lure { offers(scene.seats[Int(chosen)], other) == (other == lure) }
  }
}

// Whatever the real taste is, a try gives no cause, true or false. All that it says was there to be
// seen.
pub proof fn observation_was_seen(taste: Taste, scene: Scene, passed: Spot) {
  spec stay = settle(taste, scene)
  claim if observe(scene.seats, passed, stay) is some(observation) {
    observation.was_seen(scene.seats, stay)
  }
}

// Whether this only says what happened where the cat went. What a cat likes can't be seen.
spec fn Observation.was_seen(self, seats: Seats, stay: Stay) -> Bool {
  match self {
    :meal(snack) => stay.activity is :eating
      and snack is :fish | :cream
      and stay.place is :spot(chosen)
      and offers(seats[Int(chosen)], snack)
    :offered(seat) => stay.place is :spot(chosen) and seat == seats[Int(chosen)]
  }
}
