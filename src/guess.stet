// The blanks that the player fills in on a cat's page of the notebook.
import ./cafe { Cat, Spot }
import ./taste { Lure, Taste, longest_nap }

pub table Blank | title: Str   | meaning: Str {
  first_love    | "Loves best" | "A spot with this beats any spot without it."
  second_love   | "then"       | "What it goes for next. This also breaks ties over its first love."
  third_love    | "then"       | "The last thing that it loves. It ignores the other two."
  haunt         | "Haunt"      | "Where it goes when nothing that it loves is to be had."
  rival         | "Rival"      | "A senior that it won't settle next to, above or below in the table."
  shyness       | "Shy"        | "A shy cat won't settle by a guest, though it will sleep on if one comes."
  nap           | "Naps"       | "How long it sleeps after the hour in which it eats."
}

pub fn Blank.text(self, guess: Taste) -> Text {
  match self {
    :first_love | :second_love | :third_love => guess.loves[Int(self)]?.name else "-"
    :haunt => guess.haunt?.title else "-"
    :rival => guess.rival?.title else "-"
    :shyness => if guess.is_shy { "yes" } else { "no" }
    :nap => guess.nap_hours.with_noun("hour", "hours")
  }
}

// Returns the guess with this blank moved `step` places through its choices.
pub fn Blank.turned(self, cat: Cat, guess: Taste, step: Int) -> Taste {
  var changed = guess
  match self {
    :first_love | :second_love | :third_love => {
      changed.loves[Int(self)] = cycle(Lure.all, guess.loves[Int(self)], step)
    }
    :haunt => changed.haunt = cycle(Spot.all, guess.haunt, step)
    :rival => changed.rival = cycle(Cat.all[..Int(cat)], guess.rival, step)
    :shyness => changed.is_shy = not guess.is_shy
    :nap => changed.nap_hours = 1 + (guess.nap_hours - 1 + step).floor_mod(longest_nap)
  }

  changed
}

// None comes after the last choice, and before the first.
fn cycle<T: Copy + Equal>(choices: [T], current: T?, step: Int) -> T? {
  position = choices.find_where(choice => current == choice) else choices.size
  choices.get((position + step).floor_mod(choices.size + 1))
}
