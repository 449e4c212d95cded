// What a cat's sightings leave possible. Nothing here is given the cats' real tastes.
import ./cafe { Cat, Spot }
import ./guess { Blank, Entry, none_or }
import ./notebook { Notebook }
import ./taste { Lure, Taste, longest_nap }

// The tastes that are possible for one cat.
pub type Reading { pub readonly tastes: List<Taste> }

pub fn Reading.new(notebook: Notebook, cat: Cat) -> Reading {
  sightings = notebook.sightings.filter(seen => seen.cat == cat)
  Reading {
    tastes: filled_tastes().filter(taste => {
      could_have(cat, taste) and sightings.all(seen => seen.fits(taste))
    }),
  }
}

// Whether the taste keeps to the rules on the help screen, whatever the cat was seen to do.
fn could_have(cat: Cat, taste: Taste) -> Bool {
  Lure.all.count(lure => taste.loves.has(lure)) == 3
    and (taste.loves.has(:fish) or taste.loves.has(:cream))
    and (taste.rival is not some(rival) or Int(rival) < Int(cat))
    and not (taste.is_shy and taste.loves.has(:lap))
    and not (cat == :ah_ma and (taste.is_shy or taste.loves.has(:lap)))
}

// Returns every taste that has three loves and a haunt.
fn filled_tastes() -> List<Taste> {
  var tastes: List<Taste> = [Taste {}]
  for rank in 0..3 {
    tastes = tastes.flat_map(taste => Lure.all.map(lure => with_love(taste, rank, lure)))
  }

  tastes
    .flat_map(taste => Spot.all.map(haunt => Taste { ..taste, haunt }))
    .flat_map(taste => none_or(Cat.all).map(rival => Taste { ..taste, rival }))
    .flat_map(taste => [taste, Taste { ..taste, is_shy: true }])
    .flat_map(taste => [taste, Taste { ..taste, nap_hours: longest_nap }])
}

fn with_love(taste: Taste, rank: Size, lure: Lure) -> Taste {
  var changed = taste
  changed.loves[rank] = lure
  changed
}

pub fn Reading.allows(self, blank: Blank, entry: Entry) -> Bool {
  @tastes.any(taste => blank.entry(taste) == entry)
}

// Returns the entries that are possible in the blank.
pub fn Reading.entries(self, blank: Blank) -> List<Entry> {
  blank.entries().filter(entry => @allows(blank, entry))
}

pub fn Reading.is_settled(self, blank: Blank) -> Bool {
  @tastes.first() is some(first) and @tastes.all(taste => blank.entry(taste) == blank.entry(first))
}

pub fn Reading.settled_count(self) -> Size { Blank.all.count(blank => @is_settled(blank)) }

pub fn Reading.rules_out(self, blank: Blank, entry: Entry) -> Bool {
  not entry.is_unfilled() and not @allows(blank, entry)
}

// Returns the guess with the settled entries written in.
pub fn Reading.filled_in(self, guess: Taste) -> Taste {
  var filled = guess
  for blank in Blank.all {
    if @is_settled(blank) { filled = blank.copied(@tastes[0], filled) }
  }

  filled
}
