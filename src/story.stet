// Tells a day one cat's turn at a time. It says only what anyone in the café could see, and never
// why a cat did it.
import ./cafe { Cat, Hour, Place, clock_time, hour_count }
import ./seating { Seating }

pub data Turn { hour: Hour, cat: Cat }

pub const first_turn = Turn { hour: 0, cat: :ah_ma }

// Returns none after the last turn of the day. `cats` is how many live in the café.
pub fn Turn.next(self, cats: Size) -> Turn? {
  if Int(@cat) + 1 < cats { return Turn { hour: @hour, cat: Cat.all[Int(@cat) + 1] } }
  if @hour + 1 < hour_count { Turn { hour: @hour + 1, cat: :ah_ma } } else { none }
}

// Returns where the cat was before its turn.
pub fn Turn.came_from(self, hours: [Seating]) -> Place {
  if @hour == 0 { :loft } else { hours[@hour - 1].stay_of(@cat).place }
}

// Returns whether the cat moves or eats.
pub fn Turn.is_eventful(self, hours: [Seating]) -> Bool {
  stay = hours[@hour].stay_of(@cat)
  stay.place != @came_from(hours) or stay.activity is :eating
}

pub fn Turn.tell(self, hours: [Seating]) -> Text {
  (from, stay) = (@came_from(hours), hours[@hour].stay_of(@cat))
  opening = "{clock_time(@hour)}  {@cat.title}"
  meal = if stay.activity is :eating { ", and tucks in" } else { "" }
  if stay.activity is :napping { return "{opening} is fast asleep." }
  if stay.place == from { return "{opening} stays put{meal}." }

  aside = if @ousted_by(hours) is some(senior) { ", unseated by {senior.title}," } else { "" }
  :spot(spot) = stay.place else return "{opening}{aside} retreats to the loft."
  name = spot.title.lower_ascii()
  if @hour > 0 and hours[@hour - 1].sitter(spot) is some(junior) and Int(junior) > Int(@cat) {
    return "{opening}{aside} takes the {name} from {junior.title}{meal}."
  }

  "{opening}{aside} pads over to the {name}{meal}."
}

// Returns the senior that has just taken the cat's spot.
fn Turn.ousted_by(self, hours: [Seating]) -> Cat? {
  :spot(spot) = @came_from(hours) else return none
  sitter = try hours[@hour].sitter(spot)
  if Int(sitter) < Int(@cat) { sitter } else { none }
}
