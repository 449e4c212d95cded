// What can be said about why a cat passed over a guest's spot, without the real tastes.
import ./cafe { Cat, Place, Seat, Seats, Spot }
import ./seating { Stay }
import ./taste { Lure, Scene, Taste }

pub type Motive =
  | shyness
  | rival(Cat)
  | love(Lure)
  | haunt
  | tie             // which the higher spot wins
  | nothing_suited  // so it went to the loft
  | unknown(Seat)   // what there was where it went

// Goes by what anyone could see. A meal shows a love, but the cat may have come for anything else
// that was there, and a snack that both spots had doesn't tell them apart.
pub fn seen_motive(seats: Seats, passed: Spot, stay: Stay) -> Motive {
  :spot(chosen) = stay.place else return :nothing_suited
  seat = seats[Int(chosen)]
  if stay.activity is :eating and lures_at(seat) is [only] and not only.is_at(seats[Int(passed)]) {
    return :love(only)
  }

  :unknown(seat)
}

// A forecast comes from the player's own guess, so all of its reason can be told.
pub fn guessed_motive(guess: Taste, scene: Scene, passed: Spot, place: Place) -> Motive {
  if guess.is_shy and scene.seats[Int(passed)].has_guest { return :shyness }
  if guess.rival is some(rival) and guess.shuns(scene, passed) { return :rival(rival) }
  :spot(chosen) = place else return :nothing_suited
  for love in guess.loves {
    lure = love else continue
    if lure.is_at(scene.seats[Int(chosen)]) and not lure.is_at(scene.seats[Int(passed)]) {
      return :love(lure)
    }
  }

  if guess.haunt == chosen { :haunt } else { :tie }
}

pub fn lures_at(seat: Seat) -> List<Lure> { Lure.all.filter(lure => lure.is_at(seat)) }
