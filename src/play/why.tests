// What w answers: whom it explains, then what it says of a try, and then of a forecast.
import /src/cafe { Cat, Cell, Seats, Spot, Supply }
import /src/guests { Request }
import /src/outcome { Outcome }
import /src/screen_checks { shows }
import /src/season
import /src/seating { Seating }
import /src/taste { Lure, Taste }
import /src/words
import ./player { Player, after_two_letdowns, first_day, on_day, winning_keys }

test "there's nothing to explain before a try, and then a guest who was left out" {
  var player = first_day()
  expect player.ask_why().starts_with("There's nothing to explain yet.")
  _ = player.press("\r\r")
  expect player.ask_why() == "Old Wang wasn't seated." and shows(player.press(""), "1 try")
}

test "w explains the try as it was played, whatever the plan is now" {
  var player = first_day()
  player.fill_in([("f", :window, 14), ("1\r\r", :sofa, 15)])
  asleep = "Old Wang: at 15:00 Ah-Ma was asleep on the Window."
  expect player.ask_why() == asleep
  player.fill_in([("1", :sofa, 16)])
  expect player.ask_why() == asleep

  player.fill_in([("Xf1\r\r", :sofa, 15)])
  expect shows(player.press(""), "2 tries") and shows(player.press(""), "★★★")
  expect player.ask_why() == "Every guest was pleased."
  _ = player.press("n")
  expect player.ask_why() == words.nothing_to_explain
}

const about_hao = "Ah-Hao: at 12:00 Ah-Ma was there, but asleep."
const about_tsai = "Prof Tsai: at 15:00 Ah-Ma had the Counter, and Oolong went to the Window."

test "each w takes the next guest and goes round, until another key starts it again" {
  var player = after_two_letdowns()
  for answer in [about_hao, about_tsai, about_hao] { expect player.ask_why() == answer }
  expect not player.press("\x1b[C").contains("Ah-Hao:") and player.app.cursor.hour == 5
  expect player.ask_why() == about_hao
}

test "w explains a try that disappoints after the day is solved" {
  var player = first_day()
  _ = player.press("{winning_keys}\r\rX\r\r")
  expect player.ask_why() == "Old Wang wasn't seated."
}

test "the count of a try's wishes mentions w, and so does the help" {
  var player = after_two_letdowns()
  expect shows(player.press(""), "Wishes granted last time: 0 of 2. Press w to ask why,")
  expect shows(player.press("? "), "w               Ask why a guest went without,")
}

type Supplies = List<(Cell, Supply)> where it.size <= 6

// Each of `seats` picks where one guest sits down, or leaves them out.
fn Player.make_plan(edit self, supplies: Supplies, seats: [u8; 4]) {
  for (cell, supply) in supplies {
    @app.cursor = cell
    @app.toggle_supply(supply)
  }

  for i, request in copy @app.game.day().requests {
    starts = request.starts()
    @app.cursor = starts.get(seats[i] % (starts.size + 1)) else continue
    @app.toggle_guest(i)
  }
}

test "w goes round just the guests with a cross, whatever the plan and the guesses" (
  supplies: Supplies,
  seats: [u8; 4],
  guesses: [Taste; 5],
  is_forecast: Bool,
) {
  set_time_limit(120s)
  var player = on_day(12)
  for cat in Cat.all { player.app.game.set_guess(cat, guesses[Int(cat)]) }
  player.make_plan(supplies, seats)

  rows = player.press(if is_forecast { "\t" } else { "\r\rX" })
    .lines()[17..21]
    .filter(row => row.ends_with("✗"))
  crossed = player.app.game.day().requests
    .map(request => request.guest.full_title)
    .filter(name => rows.any(row => shows(row, name)))
  game = copy player.app.game
  for name in crossed + crossed { expect player.ask_why().starts_with(name) }
  expect player.ask_why().starts_with("Every guest") == crossed.is_empty()
  expect player.app.game == game
}

test "a cat that left for a fish is blamed, and not the junior that took its place" {
  var player = first_day()
  player.fill_in([("f", :balcony, 15), ("1\r\r", :sofa, 15)])
  expect player.last_try().hours[4].sitter(:sofa) == :taro
  answer = "Old Wang: at 15:00 Ah-Ma went to the Balcony and ate the fish."
  expect player.ask_why() == answer

  // The fish was there in the try, wherever it is now.
  _ = player.press("X")
  expect player.ask_why() == answer
}

test "a try says that a cat ate the cream" {
  var player = first_day()
  player.fill_in([("m", :balcony, 15), ("1\r\r", :sofa, 15)])
  expect player.ask_why() == "Old Wang: at 15:00 Ah-Ma went to the Balcony and ate the cream."
}

test "a long visit is explained at the hour that went wrong" {
  var player = on_day(5)
  player.fill_in([("m3", :tatami, 12), ("f", :window, 14), ("2\r\r", :tatami, 13)])
  expect player.ask_why() == "Ms Su wasn't seated."
  expect player.ask_why() == "Little Mei: at 14:00 Ah-Ma went to the Window and ate the fish."
  expect player.ask_why()
    == "Dr Chen: at 12:00 Ah-Ma was on the Tatami, and this guest is allergic."
}

// Ah-Ma loves the sun, and fish more, but one try doesn't show that.
test "w says what a place had, if the try doesn't show what drew the cat" {
  var player = first_day()
  (key, offers) = each(("", "the sun"), ("c", "the sun and a cushion"), ("f", "the sun and a fish"))
  player.fill_in([(key, :counter, 15), ("1\r\r", :sofa, 15)])
  expect player.ask_why() == "Old Wang: at 15:00 Ah-Ma went to the Counter, which had {offers}."
}

// Oolong loves cushions, but its rival, Ah-Ma, is on the window until a fish draws her off.
test "a try gives no reason for the loft when a rival kept the cat away" {
  var player = on_day(3)
  player.fill_in([("c2\r\r", :bookcase, 15)])
  expect player.ask_why() == "Old Wang wasn't seated."
  expect player.ask_why() == "Ah-Hao: at 15:00 Oolong went to the loft."

  player.fill_in([("f\r\r", :counter, 15)])
  expect player.ask_why() == "Old Wang wasn't seated."
  expect player.ask_why() == "Ah-Hao: at 15:00 Oolong was there, but just sitting."
}

// This Oolong loves the sun, and the sunny balcony is its haunt.
test "a try gives no reason for the loft when shyness kept the cat away" {
  var player = on_day(4, cafe_number: 9)
  player.fill_in([("f", :window, 16), ("2\r\r", :balcony, 16)])
  expect player.ask_why() == "Ms Su wasn't seated."
  expect player.ask_why() == "Nurse Yeh: at 16:00 Oolong went to the loft."
}

test "a try gives no reason for the loft when no spot had anything, though a forecast does" {
  var player = on_day(2)
  player.fill_in([("2\r\r", :tatami, 14)])
  expect player.ask_why() == "Ah-Hao wasn't seated."
  expect player.ask_why() == "Prof Tsai: at 14:00 Oolong went to the loft."

  _ = player.press("\t")
  expect player.ask_why() == "Ah-Hao isn't seated."
  expect player.ask_why()
    == "Prof Tsai: at 14:00 Oolong would go to the loft, as the Tatami isn't to its liking."
}

test "a try says who had the spot of a cat that went to the loft" {
  var player = on_day(3)
  player.fill_in([("f2\r\r", :bookcase, 15)])
  expect player.ask_why() == "Old Wang wasn't seated."
  expect player.ask_why() == "Ah-Hao: at 15:00 Ah-Ma had the Bookcase, and Oolong went to the loft."
}

// Old Wang wants Taro. The cream is to leave Ah-Ma asleep next to him.
fn next_to_ah_ma() -> Player {
  var player = on_day(3)
  player.fill_in([("m", :window, 13), ("f", :balcony, 14), ("1", :bookcase, 14)])
  player
}

// Taro would rather have had the lap, but Ah-Ma is his rival.
test "a try says that a cat ate a snack, and not that it went for it" {
  var player = next_to_ah_ma()
  _ = player.press("\r\r")
  expect player.ask_why() == "Old Wang: at 14:00 Taro went to the Balcony and ate the fish."
}

const things = [
  (Lure.sun, "the sun"),
  (:cushion, "a cushion"),
  (:fish, "a fish"),
  (:cream, "some cream"),
  (:lap, "another guest"),
]

// Returns all that someone who watched a guest's spot for an hour, and knew no taste, could say of
// one cat.
fn sights_of(cat: Cat, spot: Spot, now: Seating, seats: Seats) -> List<Text> {
  (name, stay) = (cat.title, now.stay_of(cat))
  if stay.place == :spot(spot) {
    doing = match stay.activity {
      :sitting => "just sitting"
      :eating => "eating"
      :napping => "asleep"
    }

    return [
      "{name} was there, but {doing}",
      "{name} was on the {spot.title}, and this guest is allergic",
    ]
  }

  place = if stay.place is :spot(chosen) { chosen.title } else { "loft" }
  if stay.activity is :napping { return ["{name} was asleep on the {place}"] }

  went = "{name} went to the {place}"
  if now.scene_for(cat, seats).sitter(spot) is some(holder) {
    held = if now.stay_of(holder).activity is :napping { "was asleep on" } else { "had" }
    return ["{holder.title} {held} the {spot.title}, and {went}"]
  }

  :spot(chosen) = stay.place else return [went]
  seat = seats[Int(chosen)]
  had = things.filter(thing => thing.0.is_at(seat)).map(thing => thing.1).join(" and ")
  var sights: List<Text> = [
    "{went}, which had {if had.is_empty() { "nothing on offer" } else { had }}",
  ]
  if stay.activity is :eating and seat.supply is some(snack) {
    sights.push("{went} and ate the {snack.name}")
  }

  sights
}

// Returns every answer about this guest that has only what could be seen.
fn seen_answers(request: Request, shown: Outcome) -> List<Text> {
  name = request.guest.full_title
  arrival = shown.plan.arrivals.get(request.guest) else return ["{name} wasn't seated."]
  var answers = List<Text>()
  for hour in arrival.hour..arrival.hour + request.wish.hours() {
    for cat in shown.hours[hour].cats() {
      for sight in sights_of(cat, arrival.spot, shown.hours[hour], shown.layout[hour]) {
        answers.push("{name}: at {11 + hour}:00 {sight}.")
      }
    }
  }

  answers
}

test "w says of a try only what could be seen, whatever the cats' tastes and the guesses" (
  number: season.DayNumber,
  supplies: Supplies,
  seats: [u8; 4],
  tastes: [Taste; 5],
  guesses: [Taste; 5],
) {
  set_time_limit(120s)
  var player = on_day(number)
  for cat in Cat.all { player.app.game.set_guess(cat, guesses[Int(cat)]) }
  player.make_plan(supplies, seats)

  // The try is played by these tastes, in place of the café's own.
  game = copy player.app.game
  shown = Outcome(game.day(), game.plan, copy tastes[..game.cats().size])
  player.app.last_try = shown
  for request in game.day().requests {
    if not shown.pleases(request) { expect seen_answers(request, shown).has(player.ask_why()) }
  }
}

test "a forecast is explained while it's on, and costs no try" {
  var player = first_day()
  _ = player.press("bjjjb")
  player.fill_in([("f", :balcony, 15), ("1\t", :sofa, 15)])
  expect player.ask_why() == "Old Wang: at 15:00 Ah-Ma would go to the Balcony, for the fish."
  _ = player.press("\t")
  expect player.ask_why() == words.nothing_to_explain and player.app.game.tries == 0
}

test "a forecast is explained by the guesses, right or wrong, and the last try without them" {
  var player = first_day()
  player.fill_in([("c", :counter, 15), ("1\r\r\t", :sofa, 15)])
  expect player.ask_why()
    == "Old Wang: at 15:00 Ah-Ma would go to the loft, as the Sofa isn't to its liking."

  // Guess that Ah-Ma loves cushions, which she doesn't.
  _ = player.press("bjjb")
  expect player.ask_why() == "Old Wang: at 15:00 Ah-Ma would go to the Counter, for the cushion."
  player.fill_in([("x", :counter, 15), ("c", :sofa, 15)])
  expect player.ask_why() == "Every guest would be pleased."
  _ = player.press("1")
  expect player.ask_why() == "Old Wang isn't seated."
  _ = player.press("\t")
  expect player.ask_why()
    == "Old Wang: at 15:00 Ah-Ma went to the Counter, which had the sun and a cushion."
}

// Makes this the guess about the cat, and then asks about the first guest who would go without.
fn Player.ask_with_guess(edit self, cat: Cat, guess: Taste) -> Text {
  @app.game.set_guess(cat, guess)
  _ = @press("bb")
  @ask_why()
}

const loves_fish = Taste { loves: [:fish, none, none] }

test "a forecast names shyness and a love, each for just as long as it's in the way" {
  var player = first_day()
  player.fill_in([("f", :balcony, 15), ("1\t", :sofa, 15)])
  expect player.ask_with_guess(:ah_ma, loves_fish)
    == "Old Wang: at 15:00 Ah-Ma would go to the Balcony, for the fish."
  expect player.ask_with_guess(:ah_ma, Taste { ..loves_fish, is_shy: true })
    == "Old Wang: at 15:00 Ah-Ma would go to the Balcony, for the fish, and as it's shy of guests."

  player.fill_in([("x", :balcony, 15), ("f", :sofa, 15)])
  expect player.ask_why() == "Old Wang: at 15:00 Ah-Ma would go to the loft, as it's shy of guests."
}

test "a forecast says that a shy cat wouldn't like the guest's spot anyway" {
  var player = first_day()
  player.fill_in([("f", :balcony, 15), ("1\t", :sofa, 15)])
  expect player.ask_with_guess(:ah_ma, Taste { is_shy: true })
    == "Old Wang: at 15:00 Ah-Ma would go to the loft, as the Sofa isn't to its liking, and as "
      + "it's shy of guests."
}

test "a forecast names a rival, a love and shyness, and all three are whole" {
  var player = next_to_ah_ma()
  player.app.save_failure = each(none, "the disk is full")
  player.app.game.set_guess(:ah_ma, Taste { loves: [:cream, none, none] })
  _ = player.press("\t")

  went = "Old Wang: at 14:00 Taro would go to the Balcony"
  expect player.ask_with_guess(:taro, Taste { loves: [:lap, :fish, none], rival: :ah_ma })
    == "{went}, to keep away from Ah-Ma."
  expect player.ask_with_guess(:taro, Taste { ..loves_fish, rival: :ah_ma })
    == "{went}, for the fish, and to keep away from Ah-Ma."
  expect player.ask_with_guess(:taro, Taste { ..loves_fish, rival: :ah_ma, is_shy: true })
    == "{went}, for the fish, to keep away from Ah-Ma, and as it's shy of guests."
}
