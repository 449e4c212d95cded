// What the game says to the player.
import ./app { Question, Warning }
import ./award { most_stars }
import ./cafe { Place, Spot, Supply, clock_time }
import ./day { Refusal }
import ./guests { Area, Guest, Wish }
import ./letdown { Letdown, Mishap }
import ./motive { Motive }
import ./observation { Observation }
import ./seating { Activity }
import ./taste { Lure, lures_at }

pub fn wish_text(wish: Wish) -> Text {
  match wish {
    :company(cat) => "wants {cat.title}'s company"
    :long_visit(cat) => "wants {cat.title} for two hours"
    :sketch(cat) => "wants to sketch {cat.title} asleep"
    :treat(cat) => "wants to watch {cat.title} eat"
    :two_cats(cat, next) => "wants {cat.title}, and then {next.title}"
    :peace => "is allergic, and wants no cat"
  }
}

pub fn spots_text(area: Area) -> Text { "{area.first.spot.title}/{area.last.spot.title}" }

pub fn hours_text(area: Area) -> Text {
  "{clock_time(area.first.hour)}-{clock_time(area.last.hour + 1)}"
}

pub fn warning_text(warning: Warning) -> Text {
  match warning {
    :refused(refusal) => refusal_text(refusal)
    :not_solved => "The guests won't leave until they all get their wishes."
    :has_reading => "You already have a reading."
    :needs_reading => "That needs a reading. Press o to ask the owner for one."
  }
}

fn refusal_text(refusal: Refusal) -> Text {
  match refusal {
    :none_left(supply) => "There's no {supply.name} left. To move one, clear its cell first with x."
    :not_booked(guest) => "{guest.full_title} isn't coming today."
    :outside_area(request) => {
      "{request.guest.full_title} will only sit at {spots_text(request.area)}, "
        + "{hours_text(request.area)}. Look for their number in the table."
    }
    :spot_in_use => "Another guest has that spot then."
  }
}

pub fn stars_text(stars: Int) -> Text { "★".repeat(stars) + "☆".repeat(most_stars - stars) }

pub fn question_text(question: Question) -> Text {
  match question {
    :ask_owner => "Swap your plan for the owner's? A day solved that way earns no stars. (y/n)"
    :take_reading(:star_off(day)) => {
      "Ask the owner for a reading? Day {day} will pay one star for it. (y/n)"
    }
    :take_reading(:free) => "Ask the owner for a reading? It's free now. (y/n)"
    :quit => "Quit? This season isn't saved. To keep one, start the game with a FILE. (y/n)"
    :quit_unsaved => "Quit? This season isn't saved, as its file can't be written. (y/n)"
  }
}

pub const nothing_to_explain =
  "There's nothing to explain yet. Open the café, or turn the forecast on."

// A try has happened, and a forecast only might.
pub table Tense | was: Str   | went: Str  | had: Str {
  past          | "was"      | "went"     | "had"
  forecast      | "would be" | "would go" | "would have"
}

pub fn all_pleased(tense: Tense) -> Text { "Every guest {tense.was} pleased." }

pub fn try_answer(guest: Guest, letdown: Letdown, observation: Observation?) -> Text {
  letdown_text(guest, letdown, :past, observation.map(observation_text) else "")
}

pub fn forecast_answer(guest: Guest, letdown: Letdown, motives: [Motive]) -> Text {
  letdown_text(guest, letdown, :forecast, motives_text(motives))
}

// `rest` is the rest of the sentence that says where a cat went.
fn letdown_text(guest: Guest, letdown: Letdown, tense: Tense, rest: Str) -> Text {
  match letdown {
    :not_seated => "{guest.full_title} {if tense is :past { "wasn't" } else { "isn't" }} seated."
    :at(cell, mishap) => {
      "{guest.full_title}: at {clock_time(cell.hour)} {mishap_text(mishap, cell.spot, tense)}{rest}."
    }
  }
}

fn mishap_text(mishap: Mishap, spot: Spot, tense: Tense) -> Text {
  match mishap {
    :cat_came(cat) => "{cat.title} {tense.was} on the {spot.title}, and this guest is allergic"
    :wrong_activity(cat, activity) => "{cat.title} {tense.was} there, but {activity_text(activity)}"
    :asleep_elsewhere(cat, place) => "{cat.title} {tense.was} asleep on the {place_name(place)}"
    :spot_taken(holder, cat, place) => {
      held = if holder.is_asleep { "{tense.was} asleep on" } else { "{tense.had}" }
      "{holder.cat.title} {held} the {spot.title}, and {cat.title} {tense.went} to the {place_name(place)}"
    }
    :passed_over(cat, stay) => "{cat.title} {tense.went} to the {place_name(stay.place)}"
  }
}

fn observation_text(observation: Observation) -> Text {
  match observation {
    :meal(snack) => " and ate the {snack.name}"
    :offered(seat) => {
      lures = lures_at(seat).map(lure => lure_text(lure))
      ", which had {if lures.is_empty() { "nothing on offer" } else { lures.join(" and ") }}"
    }
  }
}

fn motives_text(motives: [Motive]) -> Text {
  var text = ""
  for i, motive in motives {
    is_last_of_several = 0 < i and i == motives.size - 1
    text.add(if is_last_of_several { ", and " } else { ", " })
    text.add(motive_text(motive))
  }

  text
}

fn motive_text(motive: Motive) -> Text {
  match motive {
    :shyness => "as it's shy of guests"
    :rival(rival) => "to keep away from {rival.title}"
    :love(lure) => "for the {lure.name}"
    :haunt => "its haunt"
    :tie => "which is just as good, and higher in the table"
    :unliked(spot) => "as the {spot.title} isn't to its liking"
  }
}

table lure_text(lure: Lure) -> Str {
  :sun     => "the sun"
  :cushion => "a cushion"
  :fish    => "a fish"
  :cream   => "some cream"
  :lap     => "another guest"
}

table activity_text(activity: Activity) -> Str {
  :sitting => "just sitting"
  :eating  => "eating"
  :napping => "asleep"
}

fn place_name(place: Place) -> Str {
  if place is :spot(spot) { spot.title } else { "loft" }
}
