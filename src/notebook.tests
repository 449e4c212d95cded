import ./cafe { Seat }

const cats: Tastes = [
  Taste { loves: [:fish, :cushion, none], haunt: :window, nap_hours: 2 },
  Taste { loves: [:cushion, none, none], haunt: :sofa },
]

// Each hour has a cushion on the balcony, and those that are listed have fish on the counter.
fn Notebook.watch(edit self, day: DayNumber, fish_hours: [Hour]) {
  var seating = Seating.overnight(cats)
  for hour in 0..hour_count {
    var seats = [Seat {}; 6]
    seats[Int(Spot.balcony)].supply = :cushion
    if fish_hours.has(hour) { seats[Int(Spot.counter)].supply = :fish }
    seating = seating.next(cats, seats)
    @record(day, hour, seats, seating)
  }
}

fn after_one_day(fish_hours: [Hour]) -> Notebook {
  var notebook = Notebook.new()
  notebook.watch(1, fish_hours)
  notebook
}

test "each new choice is written down once, and sleeping isn't a choice" {
  var notebook = after_one_day([1])
  notebook.watch(2, [1])
  expect notebook.page(:ah_ma).map(seen => (seen.day, seen.hour, seen.place))
    == [(1, 1, :spot(:counter)), (1, 0, :spot(:balcony))]
}

test "a nap's length is only noted if the café was open long enough to see it" {
  var notebook = after_one_day([4])
  expect notebook.page(:ah_ma)[0].did_eat and notebook.page(:ah_ma)[0].slept is none
  notebook.watch(2, [3])
  expect notebook.page(:ah_ma)[0].slept == 2
}

test "what a guess can't explain comes first" {
  var notebook = after_one_day([1])
  notebook.guesses[0] = Taste { loves: [:fish, none, none], nap_hours: 2 }
  expect notebook.unexplained_count(:ah_ma) == 1 and notebook.page(:ah_ma)[0].hour == 0

  notebook.guesses[0] = Taste { ..cats[0], nap_hours: 1 }
  expect notebook.unexplained_count(:ah_ma) == 1 and notebook.page(:ah_ma)[0].hour == 1

  notebook.guesses[0] = cats[0]
  expect notebook.unexplained_count(:ah_ma) == 0
}

test "a tally leaves out what a senior had already taken" {
  notebook = after_one_day([1])
  expect notebook.tally(:ah_ma, :cushion) == Tally { offered: 2, taken: 1 }
  expect notebook.tally(:oolong, :cushion) == Tally { offered: 2, taken: 2 }
  expect notebook.tally(:oolong, :fish) == Tally { offered: 0, taken: 0 }
}
