// What a cat's sightings leave possible. Nothing here is given the cats' real tastes.
import ./cafe { Cat, Spot }
import ./guess { Blank, Entry }
import ./notebook { Notebook }
import ./taste { Lure, Taste }

part proofs/reading

// The tastes that are possible for one cat.
pub type Reading { pub readonly tastes: List<Taste> }

pub spec fn is_possible(notebook: Notebook, cat: Cat, taste: Taste) -> Bool {
  taste.suits(cat) and every seen in notebook.sightings { seen.cat != cat or seen.fits(taste) }
}

pub fn Reading.new(notebook: Notebook, cat: Cat) -> Reading {
  claim every taste: Taste {
    result.tastes.has(taste) == is_possible(notebook, cat, taste)
  }

  sightings = notebook.sightings.filter(seen => seen.cat == cat)
  Reading {
    tastes: filled_tastes().filter(taste => {
      could_have(cat, taste) and sightings.all(seen => seen.fits(taste))
    }),
  }
}

// Whether the taste keeps to the rules on the help screen, whatever the cat was seen to do.
fn could_have(cat: Cat, taste: Taste) -> Bool {
  claim result == taste.suits(cat)

  Lure.all.count(lure => taste.loves.has(lure)) == 3
    and (taste.loves.has(:fish) or taste.loves.has(:cream))
    and taste.haunt is not none
    and (taste.rival is not some(rival) or Int(rival) < Int(cat))
    and not (taste.is_shy and taste.loves.has(:lap))
    and not (cat == :ah_ma and (taste.is_shy or taste.loves.has(:lap)))
}

// Returns every taste that has three loves and a haunt.
fn filled_tastes() -> List<Taste> {
  claim every taste: Taste {
    taste.loves.has(none) or taste.haunt is none or result.has(taste)
  }

  tastes = List.filled_by(5 * 5 * 5 * 6 * 6 * 2 * 2, number => numbered(number))
  prove every taste: Taste {
    if not taste.loves.has(none) and taste.haunt is not none { tastes[number_of(taste)] == taste }
  } by {
    numbering_is_undone(taste)
  }

  tastes
}

// The number has a digit for each blank, whose base is how many entries can fill it.
fn numbered(number: Size) -> Taste {
  var rest = number
  Taste {
    loves: [
      Lure.all[digit(edit rest, 5)],
      Lure.all[digit(edit rest, 5)],
      Lure.all[digit(edit rest, 5)],
    ],
    haunt: Spot.all[digit(edit rest, 6)],
    rival: Cat.all.get(digit(edit rest, 6)),
    is_shy: digit(edit rest, 2) == 1,
    nap_hours: 1 + digit(edit rest, 2),
  }
}

// Removes the number's lowest digit, and returns it.
fn digit(edit number: Size, base: Size) -> Size {
  lowest = number % base
  number /= base
  lowest
}

pub fn Reading.allows(self, blank: Blank, entry: Entry) -> Bool {
  claim result == any taste in @tastes { blank.entry(taste) == entry }

  @tastes.any(taste => blank.entry(taste) == entry)
}

// Returns the entries that are possible in the blank.
pub fn Reading.entries(self, blank: Blank) -> List<Entry> {
  claim every entry: Entry { result.has(entry) == @allows(blank, entry) }

  blank.entries().filter(entry => @allows(blank, entry))
}

pub fn Reading.is_settled(self, blank: Blank) -> Bool {
  claim result == any only: Entry {
    every entry: Entry { @allows(blank, entry) == (entry == only) }
  }

  @tastes.first() is some(first) and @tastes.all(taste => blank.entry(taste) == blank.entry(first))
}

pub fn Reading.settled_count(self) -> Size { Blank.all.count(blank => @is_settled(blank)) }

pub fn Reading.rules_out(self, blank: Blank, entry: Entry) -> Bool {
  not entry.is_unfilled() and not @allows(blank, entry)
}

// Returns the guess with the settled entries written in.
pub fn Reading.filled_in(self, guess: Taste) -> Taste {
  claim every blank: Blank {
    if @is_settled(blank) {
      @allows(blank, blank.entry(result))
    } else {
      blank.entry(result) == blank.entry(guess)
    }
  }

  var filled = guess
  for blank in Blank.all {
    if @is_settled(blank) { filled = blank.copied(@tastes[0], filled) }
  }

  filled
}
