// A cat's preferences, and how it chooses a place by them.
import ./cafe { Cat, Place, Seat, Seats, Spot, cat_count }

pub type Lure = sun | cushion | fish | cream | lap

pub spec fn offers(seat: Seat, lure: Lure?) -> Bool {
  (seat.is_sunny and lure == :sun)
    or (seat.has_guest and lure == :lap)
    or (seat.supply == :cushion and lure == :cushion)
    or (seat.supply == :fish and lure == :fish)
    or (seat.supply == :cream and lure == :cream)
}

pub fn Lure.is_at(self, seat: Seat) -> Bool {
  claim result == offers(seat, self)

  match self {
    :sun => seat.is_sunny
    :cushion => seat.supply == :cushion
    :fish => seat.supply == :fish
    :cream => seat.supply == :cream
    :lap => seat.has_guest
  }
}

pub fn lures_at(seat: Seat) -> List<Lure> { Lure.all.filter(lure => lure.is_at(seat)) }

pub const love_count = 3
pub const longest_nap = 2

pub type NapHours = Int where 1 <= it <= longest_nap

// The player's guesses are Tastes too, which is why most of one can be left blank.
pub data Taste {
  loves: [Lure?; love_count] = [none, none, none],  // the dearest first
  haunt: Spot? = none,                              // where it goes when nothing better is on offer
  rival: Cat? = none,                               // it won't settle next to this cat
  is_shy: Bool = false,                             // it won't settle where there's a guest
  nap_hours: NapHours = 1,
}

// Whether a cat could have this taste, as the help screen puts it, whatever it was seen to do.
pub spec fn Taste.suits(self, cat: Cat) -> Bool {
  [some(first), some(second), some(third)] = @loves else return false
  loves_laps = first == :lap or second == :lap or third == :lap
  first != second
    and first != third
    and second != third
    and (first is :fish | :cream or second is :fish | :cream or third is :fish | :cream)
    and @haunt is not none
    and if @rival is some(rival) { Int(rival) < Int(cat) }
    and if @is_shy { not loves_laps }
    and if cat == :ah_ma { not @is_shy and not loves_laps }
}

// What a cat sees when its turn comes.
pub data Scene {
  seats: Seats,
  // For each cat, the spot that it has already taken this hour.
  taken: [Spot?; cat_count],
}

pub fn Scene.is_free(self, spot: Spot) -> Bool {
  claim result == every held in @taken { held != spot }

  not @taken.has(spot)
}

pub fn Scene.sitter(self, spot: Spot) -> Cat? {
  Cat.all.first_where(cat => @taken[Int(cat)] == spot)
}

pub fn Scene.is_next_to(self, cat: Cat, spot: Spot) -> Bool {
  @taken[Int(cat)] is some(theirs) and (Int(theirs) - Int(spot)).abs() == 1
}

// Returns whether the cat keeps away from a spot, whatever it offers.
pub fn Taste.shuns(self, scene: Scene, spot: Spot) -> Bool {
  is_by_rival = @rival is some(rival) and scene.is_next_to(rival, spot)
  is_by_rival or (@is_shy and scene.seats[Int(spot)].has_guest)
}

fn Taste.finds(self, rank: Size, seat: Seat) -> Bool {
  require rank < love_count

  @loves[rank] is some(lure) and lure.is_at(seat)
}

// Whether a spot has something that the cat loves, or is its haunt.
pub spec fn Taste.likes(self, seats: Seats, spot: Spot) -> Bool {
  @haunt == spot or any love in @loves { offers(seats[Int(spot)], love) }
}

// Whether the cat would rather have one spot than another, as the help screen puts it. The dearest
// love that tells them apart decides, then the haunt, and then which is higher in the table.
pub spec fn Taste.prefers(self, seats: Seats, spot: Spot, other: Spot) -> Bool {
  (here, there) = (seats[Int(spot)], seats[Int(other)])
  if offers(here, @loves[0]) != offers(there, @loves[0]) { return offers(here, @loves[0]) }
  if offers(here, @loves[1]) != offers(there, @loves[1]) { return offers(here, @loves[1]) }
  if offers(here, @loves[2]) != offers(there, @loves[2]) { return offers(here, @loves[2]) }
  spot != other and @haunt != other and (@haunt == spot or Int(spot) < Int(other))
}

// The scores put the spots in the cat's own order.
pub proof fn appeal_ranks_the_spots(taste: Taste, seats: Seats, spot: Spot, other: Spot) {
  claim taste.prefers(seats, spot, other)
    == (taste.appeal(seats, spot) > taste.appeal(seats, other)
      or (taste.appeal(seats, spot) == taste.appeal(seats, other) and Int(spot) < Int(other)))
}

// Each love outweighs all the lesser ones together. A spot that scores 0 isn't worth coming down
// for.
pub fn Taste.appeal(self, seats: Seats, spot: Spot) -> Int {
  claim (result > 0) == @likes(seats, spot)

  seat = seats[Int(spot)]
  var score = 0
  if @finds(0, seat) { score += 8 }
  if @finds(1, seat) { score += 4 }
  if @finds(2, seat) { score += 2 }
  if @haunt == spot { score += 1 }
  score
}

pub spec fn Taste.would_take(self, scene: Scene, spot: Spot) -> Bool {
  scene.is_free(spot) and not @shuns(scene, spot) and @appeal(scene.seats, spot) > 0
}

// Returns the most appealing spot that's open to the cat. In a tie, it's the one nearest the
// window.
pub fn Taste.choose(self, scene: Scene) -> Place {
  // The cat retreats exactly when there's no spot that it wants.
  claim (result is :loft) == every spot: Spot { not @would_take(scene, spot) }
  claim if result is :spot(chosen) {
    @would_take(scene, chosen) and every other: Spot {
      if @would_take(scene, other) { @appeal(scene.seats, other) <= @appeal(scene.seats, chosen) }
    }
  }

  // That settles ties too.
  claim if result is :spot(chosen) {
    every other: Spot {
      if other != chosen and @would_take(scene, other) { @prefers(scene.seats, chosen, other) }
    }
  }

  var best = Place.loft, best_appeal = 0
  for spot in Spot.all {
    appeal = @appeal(scene.seats, spot)
    if appeal > best_appeal and scene.is_free(spot) and not @shuns(scene, spot) {
      (best, best_appeal) = (:spot(spot), appeal)
    }
  }

  best
}

// Whether there's a snack in the place, of a kind that the cat loves.
pub spec fn Taste.has_meal_in(self, seats: Seats, place: Place) -> Bool {
  place is :spot(spot) and any love in @loves {
    love is some(:fish | :cream) and offers(seats[Int(spot)], love)
  }
}

// A cat leaves a snack alone unless it loves that kind.
pub fn Taste.eats_at(self, seat: Seat) -> Bool {
  (seat.supply == :fish and @loves.has(:fish)) or (seat.supply == :cream and @loves.has(:cream))
}
