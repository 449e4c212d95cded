// Why a guest went without, as anyone who watched the day could tell.
import ./cafe { Cat, Cell, Place, Spot }
import ./day { Plan }
import ./guests { Request, Wish }
import ./seating { Activity, Seating, Stay }

// The cell is the guest's spot, at the first hour that went wrong.
pub type Letdown = not_seated | at(Cell, Mishap)

// What went wrong in one hour. If several of these apply, it's the first.
pub type Mishap =
  | cat_came(Cat)                  // to a guest who's allergic
  | wrong_activity(Cat, Activity)  // what the wanted cat did instead
  | asleep_elsewhere(Cat, Place)
  | spot_taken(Holder, Cat, Place)  // who had the spot, and where the wanted cat went
  | passed_over(Cat, Stay)

// A cat that had a spot before the wanted one chose.
pub data Holder { cat: Cat, is_asleep: Bool }

// Returns none if the guest was pleased.
pub fn letdown_of(request: Request, plan: Plan, hours: [Seating]) -> Letdown? {
  arrival = plan.arrivals.get(request.guest) else return :not_seated
  for hour in arrival.hour..arrival.hour + request.wish.hours() {
    mishap = mishap_in(hours[hour], arrival.spot, request.wish, is_first_hour: hour == arrival.hour)
    if mishap is some(found) { return :at(Cell { ..arrival, hour }, found) }
  }

  none
}

fn mishap_in(seating: Seating, spot: Spot, wish: Wish, is_first_hour: Bool) -> Mishap? {
  match wish {
    :company(cat) | :long_visit(cat) => absence(seating, spot, cat)
    :two_cats(cat, next) => absence(seating, spot, if is_first_hour { cat } else { next })
    :sketch(cat) => absence(seating, spot, cat) else other_activity(seating, cat, :napping)
    :treat(cat) => absence(seating, spot, cat) else other_activity(seating, cat, :eating)
    :peace => :cat_came(try seating.sitter(spot))
  }
}

// Returns why the cat isn't in the spot, if it isn't.
fn absence(seating: Seating, spot: Spot, cat: Cat) -> Mishap? {
  stay = seating.stay_of(cat)
  if stay.place == :spot(spot) { return none }
  if stay.activity is :napping { return :asleep_elsewhere(cat, stay.place) }

  // A junior that's awake only got the spot after this cat had turned it down.
  if seating.sitter(spot) is some(sitter) {
    is_asleep = seating.stay_of(sitter).activity is :napping
    if is_asleep or Int(sitter) < Int(cat) {
      return :spot_taken(Holder { cat: sitter, is_asleep }, cat, stay.place)
    }
  }

  :passed_over(cat, stay)
}

fn other_activity(seating: Seating, cat: Cat, wanted: Activity) -> Mishap? {
  activity = seating.stay_of(cat).activity
  if activity == wanted { none } else { :wrong_activity(cat, activity) }
}
