// What the player has seen the cats do, and what they make of it. Nothing here is given the cats'
// real tastes.
import ./cafe { Cat, Hour, Place, Seats, Spot, cat_count, hour_count }
import ./season { DayNumber }
import ./seating { Seating, settle }
import ./taste { Lure, Scene, Taste, longest_nap }

// One choice that a cat was seen to make.
pub data Sighting {
  cat: Cat,
  day: DayNumber,
  hour: Hour,
  scene: Scene,
  place: Place,
  did_eat: Bool,
  // How long it slept afterward. This is none if the café closed before anyone could tell.
  slept: Int?,
}

// Returns whether a cat with this taste would have done the same.
pub fn Sighting.fits(self, taste: Taste) -> Bool {
  stay = settle(taste, @scene)
  stay.place == @place
    and (stay.activity is :eating) == @did_eat
    and (@slept is none or @slept == stay.sleep_ahead)
}

fn Sighting.repeats(self, other: Sighting) -> Bool {
  @cat == other.cat and @scene == other.scene and (@slept is none or @slept == other.slept)
}

fn sighting_of(cat: Cat, day: DayNumber, hour: Hour, seats: Seats, seating: Seating) -> Sighting {
  stay = seating.stay_of(cat)
  did_eat = stay.activity is :eating
  Sighting {
    cat,
    day,
    hour,
    scene: seating.scene_for(cat, seats),
    place: stay.place,
    did_eat,
    slept: if did_eat and hour + longest_nap < hour_count { stay.sleep_ahead } else { none },
  }
}

pub type Notebook {
  pub readonly sightings: List<Sighting> = [],
  pub guesses: [Taste; cat_count] = [Taste {}; cat_count],
}

pub fn Notebook.new() -> Notebook { Notebook {} }

// Writes down the choice of each cat that was awake, unless it's one that the notebook has already.
pub fn Notebook.record(edit self, day: DayNumber, hour: Hour, seats: Seats, seating: Seating) {
  claim every seen in @sightings {
    (old @sightings).has(seen)
      or (seating.is_awake(Int(seen.cat))
        and seen == sighting_of(seen.cat, day, hour, seats, seating))
  }

  for cat in seating.cats() {
    if seating.stay_of(cat).activity is :napping { continue }
    sighting = sighting_of(cat, day, hour, seats, seating)
    if not @sightings.any(earlier => sighting.repeats(earlier)) { @sightings.push(sighting) }
  }
}

// Returns a cat's sightings, with those that the guess can't explain first, and then the newest.
pub fn Notebook.page(self, cat: Cat) -> List<Sighting> {
  newest_first = @sightings.filter(sighting => sighting.cat == cat).reversed()
  newest_first.sorted_by(sighting => sighting.fits(@guesses[Int(cat)]))
}

pub fn Notebook.unexplained_count(self, cat: Cat) -> Size {
  @sightings.count(sighting => sighting.cat == cat and not sighting.fits(@guesses[Int(cat)]))
}

// How often something was on offer in a free spot, and how often the cat settled by it.
pub data Tally { offered: Size, taken: Size }

pub fn Notebook.tally(self, cat: Cat, lure: Lure) -> Tally {
  chances = @sightings.filter(sighting => {
    sighting.cat == cat
      and Spot.all.any(spot => sighting.scene.is_free(spot) and offers(sighting, spot, lure))
  })

  taken = chances.count(sighting => sighting.place is :spot(spot) and offers(sighting, spot, lure))
  Tally { offered: chances.size, taken }
}

fn offers(sighting: Sighting, spot: Spot, lure: Lure) -> Bool {
  lure.is_at(sighting.scene.seats[Int(spot)])
}
