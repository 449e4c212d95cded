// The game's sentences. The screens have only their own headings, labels and legends. The rest are
// in src/pages for the help and the ending, src/story for the telling of a try, src/guess for what
// a blank means, and src/main and save_file for what goes wrong with the file or the terminal.
import ./app { App, Question, Warning }
import ./award { most_stars }
import ./cafe { Place, Spot, Supply, clock_time }
import ./day { Refusal }
import ./game { Game }
import ./guests { Area, Guest, Wish }
import ./letdown { Letdown, Mishap }
import ./motive { Motive }
import ./observation { Observation }
import ./outcome { Outcome }
import ./season { day_count }
import ./seating { Activity }
import ./taste { Lure, lures_at }

pub fn wish_text(wish: Wish) -> Text {
  match wish {
    :company(cat) => "wants {cat.title}'s company"
    :long_visit(cat) => "wants {cat.title} for two hours"
    :sketch(cat) => "wants to sketch {cat.title} asleep"
    :treat(cat) => "wants to watch {cat.title} eat"
    :two_cats(cat, next) => "wants {cat.title}, and then {next.title}"
    :peace => "is allergic, and wants no cat"
  }
}

pub fn spots_text(area: Area) -> Text { "{area.first.spot.title}/{area.last.spot.title}" }

pub fn hours_text(area: Area) -> Text {
  "{clock_time(area.first.hour)}-{clock_time(area.last.hour + 1)}"
}

// Returns how the day stands. `shown` is the try or the forecast that's in the table.
pub fn status_text(app: App, shown: Outcome?) -> Text {
  game = app.game
  is_last_day = game.number == day_count
  if shown is some(outcome) {
    requests = game.day().requests
    granted = requests.count(request => outcome.pleases(request))
    score = "{granted} of {requests.size}"
    if app.shows_forecast {
      return "Wishes granted if your notebook's guesses are right: {score}."
    }

    if not game.is_solved() {
      return "Wishes granted last time: {score}. Press w to ask why, or check the notebook."
    }

    // A later try may disappoint, though the day stays solved.
    if granted < requests.size {
      next = if is_last_day { "end the season" } else { "go on" }
      return "{todays_stars(game)} Wishes granted: {score}. Press w to ask why, or n to {next}."
    }
  }

  if game.is_solved() and is_last_day {
    "{todays_stars(game)} That's the last day! Finish your notebook, then press n to check it."
  } else if game.is_solved() {
    "{todays_stars(game)} You've pleased every guest. Press n to close for the night."
  } else if season.newcomer(game.number) is some(cat) {
    "{cat.title} has moved in, and chooses after all the others."
  } else {
    "Seat the guests, set out the supplies, and press Enter to open."
  }
}

fn todays_stars(game: Game) -> Text { stars_text(game.stars[game.number - 1]) }

fn stars_text(stars: Int) -> Text { "★".repeat(stars) + "☆".repeat(most_stars - stars) }

pub const repeat_notice = "This plan was tried before, and cost nothing."
pub const star_owed_notice = "A star is owed for a reading."
pub const star_paid_notice = "A star went to the reading."

pub const no_sightings = "Nothing yet. Open the café, and see what happens."

pub fn explained_text(explained: Size, seen: Size) -> Text {
  "Your guess explains {explained} of {seen}."
}

pub fn need_room_text(columns: Int, rows: Int) -> Text {
  "The cats need more room:\n{columns} columns by {rows} rows.\nCtrl-C quits."
}

pub fn save_failure_text(reason: Str) -> Text { "can't save: {reason}" }

pub fn warning_text(warning: Warning) -> Text {
  match warning {
    :refused(refusal) => refusal_text(refusal)
    :not_solved => "The guests won't leave until they all get their wishes."
    :has_reading => "You already have a reading."
    :needs_reading => "That needs a reading. Press o to ask the owner for one."
  }
}

fn refusal_text(refusal: Refusal) -> Text {
  match refusal {
    :none_left(supply) => "There's no {supply.name} left. To move one, clear its cell first with x."
    :not_booked(guest) => "{guest.full_title} isn't coming today."
    :outside_area(request) => {
      "{request.guest.full_title} will only sit at {spots_text(request.area)}, "
        + "{hours_text(request.area)}. Look for their number in the table."
    }
    :spot_in_use => "Another guest has that spot then."
  }
}

pub fn question_text(question: Question) -> Text {
  match question {
    :ask_owner => "Swap your plan for the owner's? A day solved that way earns no stars. (y/n)"
    :take_reading(:star_off(day)) => {
      "Ask the owner for a reading? Day {day} will pay one star for it. (y/n)"
    }
    :take_reading(:free) => "Ask the owner for a reading? It's free now. (y/n)"
    :quit => "Quit? This season isn't saved. To keep one, start the game with a FILE. (y/n)"
    :quit_unsaved => "Quit? This season isn't saved, as its file can't be written. (y/n)"
  }
}

pub const nothing_to_explain =
  "There's nothing to explain yet. Open the café, or turn the forecast on."

// A try has happened, and a forecast only might.
pub table Tense | was: Str   | went: Str  | had: Str {
  past          | "was"      | "went"     | "had"
  forecast      | "would be" | "would go" | "would have"
}

pub fn all_pleased(tense: Tense) -> Text { "Every guest {tense.was} pleased." }

pub fn try_answer(guest: Guest, letdown: Letdown, observation: Observation?) -> Text {
  letdown_text(guest, letdown, :past, observation.map(observation_text) else "")
}

pub fn forecast_answer(guest: Guest, letdown: Letdown, motives: [Motive]) -> Text {
  letdown_text(guest, letdown, :forecast, motives_text(motives))
}

// `rest` is the rest of the sentence that says where a cat went.
fn letdown_text(guest: Guest, letdown: Letdown, tense: Tense, rest: Str) -> Text {
  match letdown {
    :not_seated => "{guest.full_title} {if tense is :past { "wasn't" } else { "isn't" }} seated."
    :at(cell, mishap) => {
      "{guest.full_title}: at {clock_time(cell.hour)} {mishap_text(mishap, cell.spot, tense)}{rest}."
    }
  }
}

fn mishap_text(mishap: Mishap, spot: Spot, tense: Tense) -> Text {
  match mishap {
    :cat_came(cat) => "{cat.title} {tense.was} on the {spot.title}, and this guest is allergic"
    :wrong_activity(cat, activity) => "{cat.title} {tense.was} there, but {activity_text(activity)}"
    :asleep_elsewhere(cat, place) => "{cat.title} {tense.was} asleep on the {place_name(place)}"
    :spot_taken(holder, cat, place) => {
      held = if holder.is_asleep { "{tense.was} asleep on" } else { "{tense.had}" }
      "{holder.cat.title} {held} the {spot.title}, and {cat.title} {tense.went} to the {place_name(place)}"
    }
    :passed_over(cat, stay) => "{cat.title} {tense.went} to the {place_name(stay.place)}"
  }
}

fn observation_text(observation: Observation) -> Text {
  match observation {
    :meal(snack) => " and ate the {snack.name}"
    :offered(seat) => {
      lures = lures_at(seat).map(lure => lure_text(lure))
      ", which had {if lures.is_empty() { "nothing on offer" } else { lures.join(" and ") }}"
    }
  }
}

fn motives_text(motives: [Motive]) -> Text {
  var text = ""
  for i, motive in motives {
    is_last_of_several = 0 < i and i == motives.size - 1
    text.add(if is_last_of_several { ", and " } else { ", " })
    text.add(motive_text(motive))
  }

  text
}

fn motive_text(motive: Motive) -> Text {
  match motive {
    :shyness => "as it's shy of guests"
    :rival(rival) => "to keep away from {rival.title}"
    :love(lure) => "for the {lure.name}"
    :haunt => "its haunt"
    :tie => "which is just as good, and higher in the table"
    :unliked(spot) => "as the {spot.title} isn't to its liking"
  }
}

table lure_text(lure: Lure) -> Str {
  :sun     => "the sun"
  :cushion => "a cushion"
  :fish    => "a fish"
  :cream   => "some cream"
  :lap     => "another guest"
}

table activity_text(activity: Activity) -> Str {
  :sitting => "just sitting"
  :eating  => "eating"
  :napping => "asleep"
}

fn place_name(place: Place) -> Str {
  if place is :spot(spot) { spot.title } else { "loft" }
}
