// Why a guest went without, as anyone who watched the day could tell.
import ./cafe { Cat, Cell, Place, Spot }
import ./day { Plan }
import ./guests { Request, Wish }
import ./seating { Activity, Seating, Stay }

// The cell is the guest's spot, at the first hour that went wrong.
pub type Letdown = not_seated | at(Cell, Mishap)

// What went wrong in one hour. If several of these apply, it's the first.
pub type Mishap =
  | cat_came(Cat)                  // to a guest who's allergic
  | wrong_activity(Cat, Activity)  // what the wanted cat did instead
  | asleep_elsewhere(Cat, Place)
  | spot_taken(Holder, Cat, Place)  // who had the spot, and where the wanted cat went
  | passed_over(Cat, Stay)

// A cat that had a spot before the wanted one chose.
pub data Holder { cat: Cat, is_asleep: Bool }

// Whether the guest wants this cat, in the first or the second hour of the visit.
spec fn asks_for(wish: Wish, cat: Cat, is_first_hour: Bool) -> Bool {
  match wish {
    :company(wanted) | :long_visit(wanted) | :sketch(wanted) | :treat(wanted) => cat == wanted
    :two_cats(first, second) => cat == if is_first_hour { first } else { second }
    :peace => false
  }
}

spec fn does(now: Seating, cat: Cat, activity: Activity) -> Bool {
  Int(cat) < now.stays.size and now.stays[Int(cat)].activity == activity
}

spec fn is_awake_elsewhere(now: Seating, cat: Cat, place: Place, spot: Spot) -> Bool {
  now.is_awake(Int(cat)) and now.stays[Int(cat)].place == place and place != :spot(spot)
}

spec fn holds_before(now: Seating, holder: Cat, cat: Cat, spot: Spot) -> Bool {
  now.has_in(holder, spot) and (Int(holder) < Int(cat) or does(now, holder, :napping))
}

// Whether this happened, it spoiled the wish, and no earlier kind of mishap applies.
spec fn Mishap.is_true_of(self, now: Seating, spot: Spot, wish: Wish, is_first_hour: Bool) -> Bool {
  match self {
    :cat_came(cat) => wish is :peace and now.has_in(cat, spot)
    :wrong_activity(cat, activity) => {
      now.has_in(cat, spot)
        and does(now, cat, activity)
        and ((wish == :sketch(cat) and activity != :napping)
          or (wish == :treat(cat) and activity != :eating))
    }
    :asleep_elsewhere(cat, place) => {
      asks_for(wish, cat, is_first_hour)
        and does(now, cat, :napping)
        and now.stays[Int(cat)].place == place
        and place != :spot(spot)
    }
    :spot_taken(holder, cat, place) => {
      asks_for(wish, cat, is_first_hour)
        and is_awake_elsewhere(now, cat, place, spot)
        and holds_before(now, holder.cat, cat, spot)
        and holder.is_asleep == does(now, holder.cat, :napping)
    }
    :passed_over(cat, stay) => {
      asks_for(wish, cat, is_first_hour)
        and is_awake_elsewhere(now, cat, stay.place, spot)
        and now.stays[Int(cat)] == stay
        and every other: Cat { not holds_before(now, other, cat, spot) }
    }
  }
}

// Returns none if the guest was pleased.
pub fn letdown_of(request: Request, plan: Plan, hours: [Seating]) -> Letdown? {
  claim (result is none) == plan.grants(request, hours)
  claim (result == :not_seated) == not plan.arrivals.has(request.guest)
  claim if result is some(:at(cell, mishap)) {
    plan.seats(request, cell)
      and cell.hour < hours.size
      and mishap.is_true_of(
        hours[cell.hour],
        cell.spot,
        request.wish,
        is_first_hour: plan.arrivals.get(request.guest) == cell,
      )
  }

  // A second hour is only blamed if the first went well.
  claim if result is some(:at(cell, _))
      and plan.arrivals.get(request.guest) is some(arrival)
      and cell != arrival {
    any cat: Cat {
      asks_for(request.wish, cat, is_first_hour: true)
        and hours[arrival.hour].has_in(cat, arrival.spot)
    }
  }

  arrival = plan.arrivals.get(request.guest) else return :not_seated
  for hour in arrival.hour..arrival.hour + request.wish.hours() {
    mishap = mishap_in(hours[hour], arrival.spot, request.wish, is_first_hour: hour == arrival.hour)
    if mishap is some(found) { return :at(Cell { ..arrival, hour }, found) }
  }

  none
}

fn mishap_in(seating: Seating, spot: Spot, wish: Wish, is_first_hour: Bool) -> Mishap? {
  match wish {
    :company(cat) | :long_visit(cat) => absence(seating, spot, cat)
    :two_cats(cat, next) => absence(seating, spot, if is_first_hour { cat } else { next })
    :sketch(cat) => absence(seating, spot, cat) else other_activity(seating, cat, :napping)
    :treat(cat) => absence(seating, spot, cat) else other_activity(seating, cat, :eating)
    :peace => :cat_came(try seating.sitter(spot))
  }
}

// Returns why the cat isn't in the spot, if it isn't.
fn absence(seating: Seating, spot: Spot, cat: Cat) -> Mishap? {
  stay = seating.stay_of(cat)
  if stay.place == :spot(spot) { return none }
  if stay.activity is :napping { return :asleep_elsewhere(cat, stay.place) }

  // A junior that's awake only got the spot after this cat had turned it down.
  if seating.sitter(spot) is some(sitter) {
    is_asleep = seating.stay_of(sitter).activity is :napping
    if is_asleep or Int(sitter) < Int(cat) {
      return :spot_taken(Holder { cat: sitter, is_asleep }, cat, stay.place)
    }
  }

  :passed_over(cat, stay)
}

fn other_activity(seating: Seating, cat: Cat, wanted: Activity) -> Mishap? {
  activity = seating.stay_of(cat).activity
  if activity == wanted { none } else { :wrong_activity(cat, activity) }
}
