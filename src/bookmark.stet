// Where the notebook is open.
import ./cafe { Cat }
import ./guess { Blank }
import ./notebook { Notebook }

pub const sightings_per_sheet = 12

// `sheet` counts screenfuls of sightings.
pub data Bookmark { cat: Cat = :ah_ma, blank: Blank = :first_love, sheet: Size = 0 }

pub fn sheet_count(notebook: Notebook, cat: Cat) -> Size {
  max(notebook.page(cat).size.ceil_div(sightings_per_sheet), 1)
}
