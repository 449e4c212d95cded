// What the player has seen the cats do, and what they make of it. Nothing here is given the cats'
// real tastes.
import ./cafe { Cat, Hour, Place, Seats, Spot, cat_count, hour_count }
import ./day { run_day }
import ./season { DayNumber }
import ./seating { Seating, Tastes, settle }
import ./taste { Lure, Scene, Taste, longest_nap, offers }

part proofs/notebook

// One choice that a cat was seen to make.
pub data Sighting {
  cat: Cat,
  day: DayNumber,
  hour: Hour,
  scene: Scene,
  place: Place,
  did_eat: Bool,
  // How long it slept afterward. This is none if the café closed before anyone could tell.
  slept: Int?,
}

// Returns whether a cat with this taste would have done the same.
pub fn Sighting.fits(self, taste: Taste) -> Bool {
  claim result
    == (taste.choose(@scene) == @place
      and taste.has_meal_in(@scene.seats, @place) == @did_eat
      and (@slept is none or @slept == if @did_eat { taste.nap_hours } else { 0 }))

  stay = settle(taste, @scene)
  stay.place == @place
    and (stay.activity is :eating) == @did_eat
    and (@slept is none or @slept == stay.sleep_ahead)
}

// Whether the sighting is just what someone saw who watched these hours.
pub spec fn Sighting.is_true_of(self, layout: [Seats; hour_count], hours: [Seating]) -> Bool {
  if hours.size != hour_count or not hours[@hour].is_awake(Int(@cat)) { return false }
  (now, turn) = (hours[@hour], Int(@cat))
  @scene.seats == layout[@hour]
    and every other: Cat {
      every spot: Spot {
        (@scene.taken[Int(other)] == spot)
          == (now.has_in(other, spot) and (Int(other) < turn or not now.is_awake(Int(other))))
      }
    }
    and @place == now.stays[turn].place
    and @did_eat == (now.stays[turn].activity is :eating)
    and if @did_eat and @hour + 2 < hour_count {
      @slept == if hours[@hour + 2].is_awake(turn) { 1 } else { 2 }
    } else {
      @slept is none
    }
}

// Whether the sighting shows the choice that a cat made at this hour, and its nap if that could be
// seen. It may be dated to an earlier time that the cat made the same choice.
pub spec fn Sighting.tells_of(
  self,
  cat: Cat,
  hour: Hour,
  layout: [Seats; hour_count],
  hours: [Seating],
) -> Bool {
  slept = if hour + 2 < hour_count { @slept } else { none }
  Sighting { ..self, hour, slept }.is_true_of(layout, hours) and @cat == cat
}

// Whether this is the same choice as another, and says nothing more about the nap.
pub spec fn Sighting.adds_nothing_to(self, other: Sighting) -> Bool {
  @cat == other.cat and @scene == other.scene and (@slept is none or @slept == other.slept)
}

fn Sighting.repeats(self, other: Sighting) -> Bool {
  @cat == other.cat and @scene == other.scene and (@slept is none or @slept == other.slept)
}

pub fn sighting_of(
  cat: Cat,
  day: DayNumber,
  hour: Hour,
  seats: Seats,
  seating: Seating,
) -> Sighting {
  require Int(cat) < seating.stays.size
  claim never panics
  claim result.cat == cat and result.day == day and result.hour == hour

  stay = seating.stay_of(cat)
  did_eat = stay.activity is :eating
  Sighting {
    cat,
    day,
    hour,
    scene: seating.scene_for(cat, seats),
    place: stay.place,
    did_eat,
    slept: if did_eat and hour + longest_nap < hour_count { stay.sleep_ahead } else { none },
  }
}

pub type Notebook {
  pub readonly sightings: List<Sighting> = [],
  pub guesses: [Taste; cat_count] = [Taste {}; cat_count],
}
  claim every seen in @sightings { seen.did_eat or seen.slept is none }
  // Nothing is written down twice, and nothing is rubbed out.
  claim every i in 0..@sightings.size {
    every j in 0..i { not @sightings[i].adds_nothing_to(@sightings[j]) }
  }
  claim every method { (old @sightings).is_prefix_of(@sightings) }

pub spec fn Notebook.knows(self, sighting: Sighting) -> Bool {
  any seen in @sightings { sighting.adds_nothing_to(seen) }
}

// Whether the notebook has every choice that a cat made in these hours.
pub spec fn Notebook.tells_all_of(self, layout: [Seats; hour_count], hours: [Seating]) -> Bool {
  hours.size == hour_count and every hour: Hour {
    every cat: Cat {
      if hours[hour].is_awake(Int(cat)) {
        any seen in @sightings { seen.tells_of(cat, hour, layout, hours) }
      }
    }
  }
}

pub fn Notebook.new() -> Notebook { Notebook {} }

// Whether the notebook is `before` with a sighting of each choice in these hours, and of no other.
pub spec fn Notebook.has_recorded(
  self,
  before: Notebook,
  day: DayNumber,
  layout: [Seats; hour_count],
  hours: [Seating],
) -> Bool {
  hours.size == hour_count
    and before.sightings.is_prefix_of(@sightings)
    and every seen in @sightings[before.sightings.size..] {
      hours[seen.hour].is_awake(Int(seen.cat))
        and seen == sighting_of(seen.cat, day, seen.hour, layout[seen.hour], hours[seen.hour])
    }
    and every hour: Hour {
      every cat: Cat {
        if hours[hour].is_awake(Int(cat)) {
          @knows(sighting_of(cat, day, hour, layout[hour], hours[hour]))
        }
      }
    }
}

// Writes down a whole try.
pub fn Notebook.record_day(
  edit self,
  day: DayNumber,
  layout: [Seats; hour_count],
  hours: [Seating],
) {
  proved require hours.size == hour_count
  claim @has_recorded(old self, day, layout, hours) and @guesses == old @guesses
  claim @sightings == after_hours(old @sightings, day, layout, hours, hour_count)

  for hour in 0..hour_count {
    invariant every past in 0..hour {
      every cat: Cat {
        if hours[past].is_awake(Int(cat)) {
          @knows(sighting_of(cat, day, past, layout[past], hours[past]))
        }
      }
    }

    @record(day, hour, layout[hour], hours[hour])
  }
}

// Writes down the choice of each cat that was awake, unless it's one that the notebook has already.
pub fn Notebook.record(edit self, day: DayNumber, hour: Hour, seats: Seats, seating: Seating) {
  claim every seen in @sightings[old @sightings.size..] {
    seating.is_awake(Int(seen.cat)) and seen == sighting_of(seen.cat, day, hour, seats, seating)
  }

  claim every cat: Cat {
    if seating.is_awake(Int(cat)) { @knows(sighting_of(cat, day, hour, seats, seating)) }
  }

  claim @guesses == old @guesses
  claim @sightings == after_turns(old @sightings, day, hour, seats, seating, seating.stays.size)

  for cat in seating.cats() {
    if seating.stay_of(cat).activity is :napping { continue }
    sighting = sighting_of(cat, day, hour, seats, seating)
    if not @sightings.any(earlier => sighting.repeats(earlier)) { @sightings.push(sighting) }
  }
}

// Returns a cat's sightings, with those that the guess can't explain first, and then the newest.
pub fn Notebook.page(self, cat: Cat) -> List<Sighting> {
  claim is_permutation(result, @sightings.filter(seen => seen.cat == cat))
  claim every i in 0..result.size {
    every j in 0..i {
      result[i].fits(@guesses[Int(cat)]) or not result[j].fits(@guesses[Int(cat)])
    }
  }

  newest_first = @sightings.filter(sighting => sighting.cat == cat).reversed()
  newest_first.sorted_by(sighting => sighting.fits(@guesses[Int(cat)]))
}

pub fn Notebook.unexplained_count(self, cat: Cat) -> Size {
  // It's the number of crosses on the cat's page.
  claim result == @page(cat).count(seen => not seen.fits(@guesses[Int(cat)]))

  @sightings.count(sighting => sighting.cat == cat and not sighting.fits(@guesses[Int(cat)]))
}

// How often something was on offer in a free spot, and how often the cat settled by it.
pub data Tally { offered: Size, taken: Size }

// Whether the lure was in some spot that no other cat had taken.
spec fn Sighting.had_chance_of(self, lure: Lure) -> Bool {
  any spot: Spot {
    offers(@scene.seats[Int(spot)], lure) and every held in @scene.taken { held != spot }
  }
}

spec fn Sighting.settled_by(self, lure: Lure) -> Bool {
  @place is :spot(spot) and offers(@scene.seats[Int(spot)], lure)
}

pub fn Notebook.tally(self, cat: Cat, lure: Lure) -> Tally {
  claim result.offered == @sightings.count(seen => seen.cat == cat and seen.had_chance_of(lure))
  claim result.taken == @sightings.count(
    seen => seen.cat == cat and seen.had_chance_of(lure) and seen.settled_by(lure)
  )

  chances = @sightings.filter(sighting => {
    sighting.cat == cat
      and Spot.all.any(spot => sighting.scene.is_free(spot) and has_lure_at(sighting, spot, lure))
  })

  taken =
    chances.count(sighting => sighting.place is :spot(spot) and has_lure_at(sighting, spot, lure))
  Tally { offered: chances.size, taken }
}

fn has_lure_at(sighting: Sighting, spot: Spot, lure: Lure) -> Bool {
  lure.is_at(sighting.scene.seats[Int(spot)])
}
