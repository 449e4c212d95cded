// What the game says to the player.
import ./app { Question }
import ./cafe { Supply, clock_time }
import ./day { Refusal }
import ./game { most_stars }
import ./guests { Area, Wish }

pub fn wish_text(wish: Wish) -> Text {
  match wish {
    :company(cat) => "wants {cat.title}'s company"
    :long_visit(cat) => "wants {cat.title} for two hours"
    :sketch(cat) => "wants to sketch {cat.title} asleep"
    :treat(cat) => "wants to watch {cat.title} eat"
    :two_cats(cat, next) => "wants {cat.title}, and then {next.title}"
    :peace => "is allergic, and wants no cat"
  }
}

pub fn spots_text(area: Area) -> Text { "{area.first.spot.title}/{area.last.spot.title}" }

pub fn hours_text(area: Area) -> Text {
  "{clock_time(area.first.hour)}-{clock_time(area.last.hour + 1)}"
}

pub fn refusal_text(refusal: Refusal) -> Text {
  match refusal {
    :none_left(supply) => "There's no {supply.name} left. To move one, clear its cell first with x."
    :not_booked(guest) => "{guest.full_title} isn't coming today."
    :outside_area(request) => {
      "{request.guest.full_title} will only sit at {spots_text(request.area)}, "
        + "{hours_text(request.area)}. Look for their number in the table."
    }
    :spot_in_use => "Another guest has that spot then."
  }
}

pub fn stars_text(stars: Int) -> Text { "★".repeat(stars) + "☆".repeat(most_stars - stars) }

pub fn question_text(question: Question) -> Text {
  match question {
    :ask_owner => "Swap your plan for the owner's? A day solved that way earns no stars. (y/n)"
    :take_reading(:star_off(day)) => {
      "Ask the owner for a reading? Day {day} will pay one star for it. (y/n)"
    }
    :take_reading(:free) => "Ask the owner for a reading? It's free now. (y/n)"
    :quit => "Quit? This season isn't saved. To keep one, start the game with a FILE. (y/n)"
    :quit_unsaved => "Quit? This season isn't saved, as its file can't be written. (y/n)"
  }
}
