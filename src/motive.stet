// What can be said about why a cat passed over a guest's spot, without the real tastes.
import ./cafe { Seat, Seats, Spot }
import ./seating { Stay }
import ./taste { Lure }

pub type Motive =
  | love(Lure)
  | nothing_suited  // so it went to the loft
  | unknown(Seat)   // what there was where it went

// Goes by what anyone could see. A meal shows a love, but the cat may have come for anything else
// that was there, and a snack that both spots had doesn't tell them apart.
pub fn seen_motive(seats: Seats, passed: Spot, stay: Stay) -> Motive {
  :spot(chosen) = stay.place else return :nothing_suited
  seat = seats[Int(chosen)]
  if stay.activity is :eating and lures_at(seat) is [only] and not only.is_at(seats[Int(passed)]) {
    return :love(only)
  }

  :unknown(seat)
}

pub fn lures_at(seat: Seat) -> List<Lure> { Lure.all.filter(lure => lure.is_at(seat)) }
