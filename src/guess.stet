// The blanks that the player fills in on a cat's page of the notebook.
import ./cafe { Cat, Spot }
import ./taste { Lure, NapHours, Taste, longest_nap }

pub table Blank | title: Str   | meaning: Str {
  first_love    | "Loves best" | "A spot with this beats any spot without it."
  second_love   | "then"       | "What it goes for next. This also breaks ties over its first love."
  third_love    | "then"       | "The last thing that it loves. It ignores the other two."
  haunt         | "Haunt"      | "Where it goes when nothing that it loves is to be had."
  rival         | "Rival"      | "A senior that it won't settle next to, above or below in the table."
  shyness       | "Shy"        | "A shy cat won't settle by a guest, though it will sleep on if one comes."
  nap           | "Naps"       | "How long it sleeps after the hour in which it eats."
}

// What a blank holds.
pub type Entry = love(Lure?) | haunt(Spot?) | rival(Cat?) | shyness(Bool) | nap(NapHours)

// A cat may have no rival, so that "-" is an answer, and the others aren't.
pub fn Entry.is_unfilled(self) -> Bool { self is :love(none) | :haunt(none) }

pub fn Entry.text(self) -> Text {
  match self {
    :love(lure) => lure?.name else "-"
    :haunt(spot) => spot?.title else "-"
    :rival(cat) => cat?.title else "-"
    :shyness(is_shy) => if is_shy { "yes" } else { "no" }
    :nap(hours) => hours.with_noun("hour", "hours")
  }
}

pub fn Blank.entry(self, guess: Taste) -> Entry {
  match self {
    :first_love | :second_love | :third_love => :love(guess.loves[Int(self)])
    :haunt => :haunt(guess.haunt)
    :rival => :rival(guess.rival)
    :shyness => :shyness(guess.is_shy)
    :nap => :nap(guess.nap_hours)
  }
}

pub fn Blank.text(self, guess: Taste) -> Text { @entry(guess).text() }

// Returns all that the blank can hold, on any cat's page.
pub fn Blank.entries(self) -> List<Entry> {
  claim every taste: Taste { result.has(@entry(taste)) }

  match self {
    :first_love | :second_love | :third_love => none_or(Lure.all).map(lure => Entry.love(lure))
    :haunt => none_or(Spot.all).map(spot => Entry.haunt(spot))
    :rival => none_or(Cat.all).map(cat => Entry.rival(cat))
    :shyness => [:shyness(false), :shyness(true)]
    :nap => [:nap(1), :nap(2)]
  }
}

fn none_or<T: Copy>(choices: [T]) -> List<T?> {
  var all: List<T?> = [none]
  for choice in choices { all.push(choice) }
  all
}

// Returns the guess with this blank copied from another taste.
pub fn Blank.copied(self, source: Taste, guess: Taste) -> Taste {
  claim every blank: Blank {
    blank.entry(result) == blank.entry(if blank == self { source } else { guess })
  }

  var changed = guess
  match self {
    :first_love | :second_love | :third_love => changed.loves[Int(self)] = source.loves[Int(self)]
    :haunt => changed.haunt = source.haunt
    :rival => changed.rival = source.rival
    :shyness => changed.is_shy = source.is_shy
    :nap => changed.nap_hours = source.nap_hours
  }

  changed
}

// Returns the guess with this blank moved `step` places through its choices.
pub fn Blank.turned(self, cat: Cat, guess: Taste, step: Int) -> Taste {
  var changed = guess
  match self {
    :first_love | :second_love | :third_love => {
      changed.loves[Int(self)] = cycle(Lure.all, guess.loves[Int(self)], step)
    }
    :haunt => changed.haunt = cycle(Spot.all, guess.haunt, step)
    :rival => changed.rival = cycle(Cat.all[..Int(cat)], guess.rival, step)
    :shyness => changed.is_shy = not guess.is_shy
    :nap => changed.nap_hours = 1 + (guess.nap_hours - 1 + step).floor_mod(longest_nap)
  }

  changed
}

// None comes after the last choice, and before the first.
fn cycle<T: Copy + Equal>(choices: [T], current: T?, step: Int) -> T? {
  position = choices.find_where(choice => current == choice) else choices.size
  choices.get((position + step).floor_mod(choices.size + 1))
}
