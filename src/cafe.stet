// The café itself: its spots, its opening hours, its cats and where the sun falls.

pub const spot_count = 6
pub const hour_count = 6
pub const cat_count = 5

// The spots stand in one row from east to west, and each has room for one cat.
pub table Spot | title: Str {
  window       | "Window"
  bookcase     | "Bookcase"
  sofa         | "Sofa"
  tatami       | "Tatami"
  counter      | "Counter"
  balcony      | "Balcony"
}

// The loft is the quiet retreat. It has room for every cat, and nothing can be put in it.
pub type Place = spot(Spot) | loft

// Hours are counted from opening time.
pub type Hour = Int where 0 <= it < hour_count

const opening_hour = 11

pub fn clock_time(hour: Int) -> Text { "{opening_hour + hour}:00" }

// One square of the table of spots by hour.
pub data Cell { spot: Spot, hour: Hour }

// In order of seniority.
pub table Cat | title: Str {
  ah_ma       | "Ah-Ma"
  oolong      | "Oolong"
  taro        | "Taro"
  mochi       | "Mochi"
  boba        | "Boba"
}

pub fn Cat.initial(self) -> Str { @title.first_bytes(1) }

pub type Supply = cushion | fish | cream

// What one spot has to offer for one hour.
pub data Seat { is_sunny: Bool = false, supply: Supply? = none, has_guest: Bool = false }

// A seat for each spot.
pub type Seats = [Seat; spot_count]

pub table Weather | title: Str {
  clear           | "Clear skies"
  blazing         | "Blazing sun"
  haze            | "Morning haze"
  thunder         | "Afternoon thunder"
  plum_rain       | "Plum rain"
}

// The sun moves one spot to the west each hour.
pub fn Weather.shines_on(self, cell: Cell) -> Bool {
  is_in_beam = Int(cell.spot) == cell.hour
  is_morning = cell.hour < hour_count / 2
  match self {
    :clear => is_in_beam
    :blazing => is_in_beam or Int(cell.spot) == cell.hour + 1
    :haze => is_in_beam and not is_morning
    :thunder => is_in_beam and is_morning
    :plum_rain => false
  }
}
