// The guests, and what they ask for.
import ./cafe { Cat, Cell, Spot, hour_count }
import ./seating { Seating }

pub table Guest | title: Str | full_title: Str {
  lin           | "Lin"      | "Mrs Lin"
  chen          | "Chen"     | "Dr Chen"
  wang          | "Wang"     | "Old Wang"
  mei           | "Mei"      | "Little Mei"
  hao           | "Hao"      | "Ah-Hao"
  tsai          | "Tsai"     | "Prof Tsai"
  wu            | "Wu"       | "Auntie Wu"
  kuo           | "Kuo"      | "Uncle Kuo"
  yeh           | "Yeh"      | "Nurse Yeh"
  su            | "Su"       | "Ms Su"
}

pub type Wish =
  | company(Cat)        // an hour with this cat
  | long_visit(Cat)     // two hours with it
  | sketch(Cat)         // an hour with it while it's asleep
  | treat(Cat)          // an hour with it while it eats
  | two_cats(Cat, Cat)  // an hour with each, in this order
  | peace               // an hour with no cat at all

pub spec fn Wish.takes_two_hours(self) -> Bool { self is :long_visit(_) | :two_cats(_, _) }

pub fn Wish.hours(self) -> Size {
  claim result == if @takes_two_hours() { 2 } else { 1 }

  match self {
    :long_visit(_) | :two_cats(_, _) => 2
    :company(_) | :sketch(_) | :treat(_) | :peace => 1
  }
}

pub fn Wish.cats(self) -> List<Cat> {
  match self {
    :company(cat) | :long_visit(cat) | :sketch(cat) | :treat(cat) => [cat]
    :two_cats(cat, next) => [cat, next]
    :peace => []
  }
}

// What each wish means, by where the cats are.
pub spec fn Wish.comes_true(self, arrival: Cell, hours: [Seating]) -> Bool {
  (spot, hour) = (arrival.spot, arrival.hour)
  if hour >= hours.size or (@takes_two_hours() and hour + 1 >= hours.size) { return false }
  now = hours[hour]
  match self {
    :company(cat) => now.has_in(cat, spot)
    :long_visit(cat) => now.has_in(cat, spot) and hours[hour + 1].has_in(cat, spot)
    :sketch(cat) => now.has_in(cat, spot) and now.stays[Int(cat)].activity is :napping
    :treat(cat) => now.has_in(cat, spot) and now.stays[Int(cat)].activity is :eating
    :two_cats(cat, next) => now.has_in(cat, spot) and hours[hour + 1].has_in(next, spot)
    :peace => every cat: Cat { not now.has_in(cat, spot) }
  }
}

// Returns whether a guest who sits down in this cell gets the wish. `hours` has the whole day.
pub fn Wish.is_met(self, arrival: Cell, hours: [Seating]) -> Bool {
  require arrival.hour + @hours() <= hours.size
  claim result == @comes_true(arrival, hours)

  first = hours[arrival.hour]
  sitter = first.sitter(arrival.spot)
  match self {
    :company(cat) => sitter == cat
    :long_visit(cat) => sitter == cat and hours[arrival.hour + 1].sitter(arrival.spot) == cat
    :sketch(cat) => sitter == cat and first.stay_of(cat).activity is :napping
    :treat(cat) => sitter == cat and first.stay_of(cat).activity is :eating
    :two_cats(cat, next) => sitter == cat and hours[arrival.hour + 1].sitter(arrival.spot) == next
    :peace => sitter is none
  }
}

// A rectangle of the table, including both corners.
pub data Area { first: Cell, last: Cell }

pub fn Area.has(self, cell: Cell) -> Bool {
  Int(@first.spot) <= Int(cell.spot) <= Int(@last.spot) and @first.hour <= cell.hour <= @last.hour
}

// `area` has the spots that the guest will sit in, and the hours when they're free.
pub data Request { guest: Guest, wish: Wish, area: Area }

pub spec fn Request.fits_visit_from(self, arrival: Cell) -> Bool {
  last_hour = if @wish.takes_two_hours() { arrival.hour + 1 } else { arrival.hour }
  Int(arrival.spot) >= Int(@area.first.spot)
    and Int(arrival.spot) <= Int(@area.last.spot)
    and arrival.hour >= @area.first.hour
    and last_hour <= @area.last.hour
}

// Returns whether the whole visit would fall within the guest's spots and hours.
pub fn Request.can_start_at(self, arrival: Cell) -> Bool {
  claim result == @fits_visit_from(arrival)

  @area.has(arrival) and arrival.hour + @wish.hours() - 1 <= @area.last.hour
}

// Returns every cell where the visit can start.
pub fn Request.starts(self) -> List<Cell> {
  claim every cell in result { @fits_visit_from(cell) }

  var cells = List<Cell>()
  for spot in Spot.all {
    for hour in 0..hour_count {
      if @can_start_at(Cell { spot, hour }) { cells.push(Cell { spot, hour }) }
    }
  }

  cells
}

pub fn Request.covers(self, arrival: Cell, cell: Cell) -> Bool {
  cell.spot == arrival.spot and arrival.hour <= cell.hour < arrival.hour + @wish.hours()
}
