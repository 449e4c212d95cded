// Why a cat in a forecast would pass over a guest's spot. These causes come from the player's own
// guesses. A try shows none, and src/observation has what it does show.
import ./cafe { Cat, Place, Seat, Seats, Spot }
import ./taste { Lure, Scene, Taste, love_count, offers }

pub type Motive =
  | shyness
  | rival(Cat)
  | love(Lure)
  | haunt
  | tie            // which the higher spot wins
  | unliked(Spot)  // the guest's, so it went to the loft

// Whether this keeps a cat with the taste from a spot, when it goes to `place`.
spec fn Motive.is_in_the_way(self, taste: Taste, scene: Scene, passed: Spot, place: Place) -> Bool {
  there = scene.seats[Int(passed)]
  match self {
    :shyness => taste.is_shy and there.has_guest
    :rival(rival) => taste.rival == rival
      and scene.taken[Int(rival)] is some(theirs)
      and (Int(theirs) == Int(passed) + 1 or Int(theirs) == Int(passed) - 1)
    :unliked(spot) => spot == passed and place is :loft and not taste.likes(scene.seats, passed)
    :love(lure) => place is :spot(chosen) and any rank in 0..love_count {
      taste.loves[rank] == lure
        and offers(scene.seats[Int(chosen)], lure)
        and not offers(there, lure)
        and ties_on(taste.loves[..rank], scene.seats[Int(chosen)], there)
    }
    :haunt => place is :spot(chosen)
      and ties_on(taste.loves, scene.seats[Int(chosen)], there)
      and taste.haunt == chosen
    :tie => place is :spot(chosen)
      and ties_on(taste.loves, scene.seats[Int(chosen)], there)
      and taste.haunt != chosen
      and taste.haunt != passed
      and Int(chosen) < Int(passed)
  }
}

spec fn ties_on(loves: [Lure?], a: Seat, b: Seat) -> Bool {
  every love in loves { offers(a, love) == offers(b, love) }
}

// A forecast comes from the player's own guess, so all of its reasons can be told.
pub fn guessed_motives(guess: Taste, scene: Scene, passed: Spot, place: Place) -> List<Motive> {
  // It names everything that's in the way, and nothing else.
  claim if place != :spot(passed) {
    every motive: Motive {
      result.has(motive) == motive.is_in_the_way(guess, scene, passed, place)
    }
  }

  var motives = List<Motive>()
  if ranking_motive(guess, scene.seats, passed, place) is some(motive) { motives.push(motive) }
  if guess.rival is some(rival) and scene.is_next_to(rival, passed) { motives.push(:rival(rival)) }
  if guess.is_shy and scene.seats[Int(passed)].has_guest { motives.push(:shyness) }
  motives
}

// Returns why the cat ranks the place above the spot, shyness and rivals aside, if it does.
fn ranking_motive(guess: Taste, seats: Seats, passed: Spot, place: Place) -> Motive? {
  :spot(chosen) = place else {
    return if guess.appeal(seats, passed) == 0 { :unliked(passed) } else { none }
  }

  for love in guess.loves {
    lure = love else continue
    (at_chosen, at_passed) = (lure.is_at(seats[Int(chosen)]), lure.is_at(seats[Int(passed)]))
    if at_chosen != at_passed {
      return if at_chosen { :love(lure) } else { none }
    }
  }

  if guess.haunt == chosen { return :haunt }
  if guess.haunt != passed and Int(chosen) < Int(passed) { :tie } else { none }
}

// No player is sent after the wrong guess. Suppose that they take back any shyness and rival that
// were named. If more was named, the cat still stays away. If not, it would now take the guest's
// spot, and sooner than the one that it went to.
pub proof fn named_guesses_matter(guess: Taste, scene: Scene, passed: Spot) {
  require scene.is_free(passed), guess.choose(scene) != :spot(passed)

  spec place = guess.choose(scene)
  spec named = guessed_motives(guess, scene, passed, place)
  spec bolder = Taste {
    ..guess,
    is_shy: guess.is_shy and not named.has(:shyness),
    rival: if guess.rival is some(rival) and named.has(:rival(rival)) { none } else { guess.rival },
  }

  claim if every motive in named { motive is :shyness | :rival(_) } {
    bolder.would_take(scene, passed) and bolder.choose(scene) != place
  } else {
    bolder.choose(scene) != :spot(passed)
  }
}
