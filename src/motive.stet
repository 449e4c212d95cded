// What can be said about why a cat passed over a guest's spot, without the real tastes.
import ./cafe { Cat, Place, Seat, Seats, Spot }
import ./seating { Stay, settle }
import ./taste { Lure, Scene, Taste, love_count, offers }

pub type Motive =
  | shyness
  | rival(Cat)
  | love(Lure)
  | haunt
  | tie            // which the higher spot wins
  | unliked(Spot)  // the guest's, so it went to the loft
  | meal(Lure)     // which it ate, whatever it went for
  | unknown(Seat)  // what there was where it went

// Goes by what anyone could see. That never shows a cause, since a rival or shyness may have kept
// the cat from a spot that it liked better. A meal is told only if it's all that the place had, and
// the guest's spot didn't have it. Returns none for the loft, which has nothing to see.
pub fn seen_motive(seats: Seats, passed: Spot, stay: Stay) -> Motive? {
  claim (result is none) == (stay.place is :loft)

  :spot(chosen) = stay.place else return none
  seat = seats[Int(chosen)]
  if stay.activity is :eating and lures_at(seat) is [only] and not only.is_at(seats[Int(passed)]) {
    return :meal(only)
  }

  :unknown(seat)
}

// A snack that's named for a try is a real love, and nothing else that the cat loves was there.
pub proof fn seen_love_is_real(taste: Taste, scene: Scene, passed: Spot) {
  claim if seen_motive(scene.seats, passed, settle(taste, scene)) is some(:meal(lure)) {
    taste.loves.has(lure)
      and not offers(scene.seats[Int(passed)], lure)
      and taste.choose(scene) is :spot(chosen)
      and every other: Lure { offers(scene.seats[Int(chosen)], other) == (other == lure) }
  }
}

// Whatever the real taste is, a try gives no cause, true or false. All that it says was there to be
// seen.
pub proof fn seen_motive_is_true(taste: Taste, scene: Scene, passed: Spot) {
  spec stay = settle(taste, scene)
  claim if seen_motive(scene.seats, passed, stay) is some(motive) {
    motive.was_seen(scene.seats, stay)
  }
}

// Whether this only says what happened where the cat went. What a cat likes can't be seen.
spec fn Motive.was_seen(self, seats: Seats, stay: Stay) -> Bool {
  match self {
    :meal(snack) => stay.activity is :eating
      and snack is :fish | :cream
      and stay.place is :spot(chosen)
      and offers(seats[Int(chosen)], snack)
    :unknown(seat) => stay.place is :spot(chosen) and seat == seats[Int(chosen)]
    else => false
  }
}

// Whether this keeps a cat with the taste from a spot, when it goes to `place`.
spec fn Motive.is_in_the_way(self, taste: Taste, scene: Scene, passed: Spot, place: Place) -> Bool {
  there = scene.seats[Int(passed)]
  match self {
    :shyness => taste.is_shy and there.has_guest
    :rival(rival) => taste.rival == rival
      and scene.taken[Int(rival)] is some(theirs)
      and (Int(theirs) == Int(passed) + 1 or Int(theirs) == Int(passed) - 1)
    :unliked(spot) => spot == passed and place is :loft and not taste.likes(scene.seats, passed)
    :love(lure) => place is :spot(chosen) and any rank in 0..love_count {
      taste.loves[rank] == lure
        and offers(scene.seats[Int(chosen)], lure)
        and not offers(there, lure)
        and ties_on(taste.loves[..rank], scene.seats[Int(chosen)], there)
    }
    :haunt => place is :spot(chosen)
      and ties_on(taste.loves, scene.seats[Int(chosen)], there)
      and taste.haunt == chosen
    :tie => place is :spot(chosen)
      and ties_on(taste.loves, scene.seats[Int(chosen)], there)
      and taste.haunt != chosen
      and taste.haunt != passed
      and Int(chosen) < Int(passed)
    :meal(_) | :unknown(_) => false
  }
}

spec fn ties_on(loves: [Lure?], a: Seat, b: Seat) -> Bool {
  every love in loves { offers(a, love) == offers(b, love) }
}

// A forecast comes from the player's own guess, so all of its reasons can be told.
pub fn guessed_motives(guess: Taste, scene: Scene, passed: Spot, place: Place) -> List<Motive> {
  // It names everything that's in the way, and nothing else.
  claim if place != :spot(passed) {
    every motive: Motive {
      result.has(motive) == motive.is_in_the_way(guess, scene, passed, place)
    }
  }

  var motives = List<Motive>()
  if ranking_motive(guess, scene.seats, passed, place) is some(motive) { motives.push(motive) }
  if guess.rival is some(rival) and scene.is_next_to(rival, passed) { motives.push(:rival(rival)) }
  if guess.is_shy and scene.seats[Int(passed)].has_guest { motives.push(:shyness) }
  motives
}

// Returns why the cat ranks the place above the spot, shyness and rivals aside, if it does.
fn ranking_motive(guess: Taste, seats: Seats, passed: Spot, place: Place) -> Motive? {
  :spot(chosen) = place else {
    return if guess.appeal(seats, passed) == 0 { :unliked(passed) } else { none }
  }

  for love in guess.loves {
    lure = love else continue
    (at_chosen, at_passed) = (lure.is_at(seats[Int(chosen)]), lure.is_at(seats[Int(passed)]))
    if at_chosen != at_passed {
      return if at_chosen { :love(lure) } else { none }
    }
  }

  if guess.haunt == chosen { return :haunt }
  if guess.haunt != passed and Int(chosen) < Int(passed) { :tie } else { none }
}

// No player is sent after the wrong guess. Suppose that they take back any shyness and rival that
// were named. If more was named, the cat still stays away. If not, it would now take the guest's
// spot, and sooner than the one that it went to.
pub proof fn named_guesses_matter(guess: Taste, scene: Scene, passed: Spot) {
  require scene.is_free(passed), guess.choose(scene) != :spot(passed)

  spec place = guess.choose(scene)
  spec named = guessed_motives(guess, scene, passed, place)
  spec bolder = Taste {
    ..guess,
    is_shy: guess.is_shy and not named.has(:shyness),
    rival: if guess.rival is some(rival) and named.has(:rival(rival)) { none } else { guess.rival },
  }

  claim if every motive in named { motive is :shyness | :rival(_) } {
    bolder.would_take(scene, passed) and bolder.choose(scene) != place
  } else {
    bolder.choose(scene) != :spot(passed)
  }
}

pub fn lures_at(seat: Seat) -> List<Lure> { Lure.all.filter(lure => lure.is_at(seat)) }
