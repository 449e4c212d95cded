// Where the cats are for one hour, and how they get there from the hour before.
import ./cafe { Cat, Place, Seats, Spot, cat_count }
import ./taste { Scene, Taste, longest_nap }

// The tastes of the cats that live in the café, the most senior first.
pub type Tastes = List<Taste> where it.size <= cat_count

pub type Activity = sitting | eating | napping

type SleepHours = Int where 0 <= it <= longest_nap

// How one cat spends one hour. `sleep_ahead` is how many of the hours after it the cat will sleep.
pub data Stay { place: Place, activity: Activity = :sitting, sleep_ahead: SleepHours = 0 }

// One stay for each cat, the most senior first.
pub type Seating { pub readonly stays: List<Stay> }
  claim @stays.size <= cat_count
  // No two cats share a spot.
  claim have_own_spots(@stays)

spec fn have_own_spots(stays: [Stay]) -> Bool {
  every i in 0..stays.size {
    every j in 0..i { stays[i].place is :loft or stays[i].place != stays[j].place }
  }
}

// The cats spend the night in the loft.
pub fn Seating.overnight(tastes: Tastes) -> Seating {
  claim result.stays.size == tastes.size
  claim every stay in result.stays { stay.sleep_ahead == 0 }

  Seating { stays: List.filled(tastes.size, Stay { place: :loft }) }
}

pub fn Seating.cats(self) -> [Cat] { Cat.all[..@stays.size] }

pub fn Seating.stay_of(self, cat: Cat) -> Stay { @stays[Int(cat)] }

pub spec fn Seating.has_in(self, cat: Cat, spot: Spot) -> Bool {
  Int(cat) < @stays.size and @stays[Int(cat)].place == :spot(spot)
}

pub fn Seating.sitter(self, spot: Spot) -> Cat? {
  claim every cat: Cat { (result == cat) == @has_in(cat, spot) }

  @cats().first_where(cat => @stay_of(cat).place == :spot(spot))
}

// Returns what a cat saw when its turn came.
pub fn Seating.scene_for(self, cat: Cat, seats: Seats) -> Scene {
  scene_at(@stays, Int(cat), seats)
}

fn scene_at(stays: [Stay], turn: Size, seats: Seats) -> Scene {
  claim result.seats == seats
  claim every i in 0..cat_count { result.taken[i] == spot_held(stays, i, turn) }

  var taken: [Spot?; cat_count] = [none; cat_count]
  for cat in 0..cat_count { taken[cat] = spot_held(stays, cat, turn) }
  Scene { seats, taken }
}

// By a cat's turn, its seniors and the sleepers are in their spots.
fn spot_held(stays: [Stay], cat: Size, turn: Size) -> Spot? {
  stay = try stays.get(cat)
  :spot(spot) = stay.place else return none
  if cat < turn or stay.activity is :napping { spot } else { none }
}

pub spec fn Seating.is_awake(self, i: Int) -> Bool {
  0 <= i < @stays.size and @stays[i].activity is not :napping
}

// Whether each cat that's awake did what its taste says, given what it saw.
pub spec fn Seating.was_chosen_by(self, tastes: [Taste], seats: Seats) -> Bool {
  @stays.size == tastes.size and every cat: Cat {
    if @is_awake(Int(cat)) {
      @stay_of(cat) == settle(tastes[Int(cat)], @scene_for(cat, seats))
    }
  }
}

// Whether a cat has no reason to avoid a spot: no guest that it's shy of, and no rival beside it
// that was there before its turn.
spec fn Seating.feels_safe(self, i: Int, taste: Taste, seats: Seats, spot: Spot) -> Bool {
  not (taste.is_shy and seats[Int(spot)].has_guest)
    and not (taste.rival is some(rival)
      and Int(rival) < @stays.size
      and (Int(rival) < i or not @is_awake(Int(rival)))
      and @stays[Int(rival)].place is :spot(theirs)
      and (Int(theirs) == Int(spot) + 1 or Int(theirs) == Int(spot) - 1))
}

spec fn contentment(taste: Taste, seats: Seats, place: Place) -> Int {
  if place is :spot(spot) { taste.appeal(seats, spot) } else { 0 }
}

// Returns the seating for the following hour. Sleepers keep their spots, and then the other cats
// choose in order of seniority.
pub fn Seating.next(self, tastes: Tastes, seats: Seats) -> Seating {
  require tastes.size == @stays.size

  // No cat goes missing.
  claim result.stays.size == tastes.size

  // Nobody moves a sleeping cat.
  claim every i in 0..tastes.size {
    (result.stays[i].activity is :napping) == (@stays[i].sleep_ahead > 0)
      and if @stays[i].sleep_ahead > 0 { result.stays[i].place == @stays[i].place }
  }

  // A cat that's awake eats exactly when it finds a snack that it loves, and only that starts a
  // nap.
  claim every i in 0..tastes.size {
    (result.stays[i].activity is :eating)
      == (result.is_awake(i) and tastes[i].has_meal_in(seats, result.stays[i].place))
  }

  claim every i in 0..tastes.size {
    result.stays[i].sleep_ahead == match result.stays[i].activity {
      :sitting => 0
      :eating => tastes[i].nap_hours
      :napping => @stays[i].sleep_ahead - 1
    }
  }

  // No cat is forced into a spot that it doesn't want.
  claim every i in 0..tastes.size {
    if result.is_awake(i) and result.stays[i].place is :spot(spot) {
      tastes[i].appeal(seats, spot) > 0 and result.feels_safe(i, tastes[i], seats, spot)
    }
  }

  // A cat misses a better spot only if a senior or a sleeper has it, or it doesn't feel safe there.
  claim every i in 0..tastes.size {
    every spot: Spot {
      if result.is_awake(i)
          and result.feels_safe(i, tastes[i], seats, spot)
          and tastes[i].appeal(seats, spot) > contentment(tastes[i], seats, result.stays[i].place) {
        any j in 0..tastes.size {
          result.stays[j].place == :spot(spot) and (j < i or not result.is_awake(j))
        }
      }
    }
  }

  // Nor does it lose a tie to a junior, or settle for the wrong side of one.
  claim every i in 0..tastes.size {
    every spot: Spot {
      if result.is_awake(i)
          and result.stays[i].place is :spot(chosen)
          and result.feels_safe(i, tastes[i], seats, spot)
          and tastes[i].prefers(seats, spot, chosen) {
        any j in 0..tastes.size {
          result.stays[j].place == :spot(spot) and (j < i or not result.is_awake(j))
        }
      }
    }
  }

  // The scene that the notebook records is the one that the cat chose from.
  claim result.was_chosen_by(tastes, seats)

  var stays = @stays.map(carried_over)
  for turn in 0..stays.size {
    invariant every i in 0..stays.size {
      if i >= turn or @stays[i].sleep_ahead > 0 {
        stays[i] == carried_over(@stays[i])
      } else {
        stays[i] == settle(tastes[i], scene_at(stays, i, seats))
      }
    }

    if stays[turn].activity is :napping { continue }
    spec before = stays
    stays[turn] = settle(tastes[turn], scene_at(stays, turn, seats))
    prove every i in 0..=turn { scene_at(stays, i, seats) == scene_at(before, i, seats) }
  }

  Seating { stays }
}

// Returns where a cat is before the choosing begins: still asleep, or else on no spot at all.
fn carried_over(last: Stay) -> Stay {
  if last.sleep_ahead == 0 { return Stay { place: :loft } }
  Stay { place: last.place, activity: :napping, sleep_ahead: last.sleep_ahead - 1 }
}

// Returns how a cat that's awake spends the hour.
pub fn settle(taste: Taste, scene: Scene) -> Stay {
  place = taste.choose(scene)
  if place is :spot(spot) and taste.eats_at(scene.seats[Int(spot)]) {
    return Stay { place, activity: :eating, sleep_ahead: taste.nap_hours }
  }

  Stay { place }
}
