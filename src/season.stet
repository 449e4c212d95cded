// What a seed stands for: five cats' tastes, and the shape of each of the season's days.
import random
import ./cafe { Cat, Spot, Weather, cat_count }
import ./seating { Tastes }
import ./taste { Lure, Taste }

pub const day_count = 12

pub type DayNumber = Int where 1 <= it <= day_count

pub type Seed = Int where it >= 0

// `supplies` is how many the day is built around, and `spares` are extras to experiment with.
pub data Level { cats: Size, guests: Size, supplies: Size, spares: Size, weather: Weather }

const levels: [Level; day_count] = [
  Level { cats: 3, guests: 1, supplies: 1, spares: 2, weather: :clear },
  Level { cats: 3, guests: 2, supplies: 2, spares: 1, weather: :plum_rain },
  Level { cats: 3, guests: 2, supplies: 3, spares: 1, weather: :thunder },
  Level { cats: 4, guests: 2, supplies: 2, spares: 2, weather: :clear },
  Level { cats: 4, guests: 3, supplies: 3, spares: 1, weather: :haze },
  Level { cats: 4, guests: 3, supplies: 4, spares: 1, weather: :blazing },
  Level { cats: 5, guests: 3, supplies: 3, spares: 2, weather: :clear },
  Level { cats: 5, guests: 3, supplies: 4, spares: 1, weather: :plum_rain },
  Level { cats: 5, guests: 4, supplies: 4, spares: 1, weather: :thunder },
  Level { cats: 5, guests: 4, supplies: 5, spares: 0, weather: :haze },
  Level { cats: 5, guests: 4, supplies: 5, spares: 0, weather: :blazing },
  Level { cats: 5, guests: 4, supplies: 6, spares: 0, weather: :clear },
]

// The screen has a row and a key for each.
pub const most_guests = 4

pub fn level_of(number: DayNumber) -> Level {
  claim 1 <= result.cats <= cat_count and 1 <= result.guests <= most_guests and result.supplies >= 1

  levels[number - 1]
}

// Returns the cat that moves in on this day, other than those that were there from the start.
pub fn newcomer(number: DayNumber) -> Cat? {
  cats = level_of(number).cats
  if number > 1 and cats > level_of(number - 1).cats { Cat.all[cats - 1] } else { none }
}

// The tastes use stream 0 of the seed, and each day uses the stream of its own number.
pub fn deal_tastes(seed: Seed) -> Tastes {
  claim never panics
  claim result.size == cat_count
  claim every cat: Cat { result[Int(cat)].suits(cat) }

  var rng = random.stream(seed, 0), tastes = List<Taste>()
  shy_one = rng.between(1, cat_count - 1)
  for rank in 0..cat_count {
    invariant tastes.size == rank and every i, taste in tastes { taste.suits(Cat.all[i]) }

    tastes.push(deal_taste(edit rng, rank, is_shy: rank == shy_one))
  }

  tastes
}

// The help screens and readings both say what can be dealt here, so keep them all in step.
fn deal_taste(edit rng: random.Rng, rank: Size, is_shy: Bool) -> Taste {
  proved require rank < cat_count, rank > 0 or not is_shy
  claim result.suits(Cat.all[rank])

  (snack, other_snack) = if rng.below(2) == 0 { (Lure.fish, Lure.cream) } else { (:cream, :fish) }
  var others: List<Lure> = [:sun, :cushion, other_snack]

  // If the eldest loved laps she would take every guest, and every day would be about her.
  if rank > 0 and not is_shy { others.push(:lap) }
  rng.shuffle(edit others)
  var loves: [Lure?; 3] = [snack, others[0], others[1]]
  rng.shuffle(edit loves)

  // A cat can only avoid one that has chosen before it.
  has_rival = rank > 0 and rng.below(4) > 0
  rival: Cat? = if has_rival { pick(edit rng, Cat.all[..rank]) } else { none }
  Taste { loves, haunt: pick(edit rng, Spot.all), rival, is_shy, nap_hours: rng.between(1, 2) }
}

pub fn pick<T: Copy>(edit rng: random.Rng, choices: [T]) -> T {
  require not choices.is_empty()

  choices[rng.below(choices.size)]
}
