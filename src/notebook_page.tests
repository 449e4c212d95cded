import ./cafe { cat_count, spot_count }
import ./screen_checks { drawn_whole, shows }

// No number of tries can make a cat's page longer than this, because the notebook has a scene at
// most twice: without the nap's length, and with it. In a scene, each spot has sun or not, one of
// three supplies or none, and a guest or not, and each other cat has taken a spot or not.
const most_sightings = 2 * (2 * 4 * 2).pow(spot_count) * (spot_count + 1).pow(cat_count - 1)

// It's the length of a number that matters here, so that's what is generated.
type Digits = Int where 1 <= it <= 11
expect "{most_sightings}".size == 11

fn count_of(digits: Digits) -> Size { most_sightings / 10.pow(11 - digits) }

// Returns a count, and the count that it's out of.
fn share_of(lengths: (Digits, Digits)) -> (Size, Size) {
  (count_of(min(lengths.0, lengths.1)), count_of(max(lengths.0, lengths.1)))
}

const unread = Reading(Notebook.new(), :ah_ma)

fn expect_whole_tallies(lengths: [(Digits, Digits); 5]) {
  tallies = lengths.map(pair => {
    (taken, offered) = share_of(pair)
    Tally { taken, offered }
  })

  screen = drawn_whole((edit page) => draw_tallies(edit page, tallies))
  for i, lure in Lure.all {
    expect shows(screen, "{lure.name} {tallies[i].taken}/{tallies[i].offered}")
  }

  // The guess ends on row 4, and the sightings' headings are on row 8.
  for row, line in screen.lines() { expect 4 < row < 8 or line.is_empty() }

  // A reading's longest list covers none of them.
  with_reading = drawn_whole((edit page) => {
    draw_tallies(edit page, tallies)
    draw_reading(edit page, unread, :haunt, tallies)
  })

  expect shows(with_reading, "Possible: Window, Bookcase, Sofa, Tatami, Counter, Balcony")
  expect screen.lines().all(line => with_reading.lines().has(line))
}

test "all five tallies are whole, however long each is" (lengths: [(Digits, Digits); 5]) {
  expect_whole_tallies(lengths)
}

test "all five tallies are whole as they grow together" {
  for digits in 1..=11 { expect_whole_tallies([(digits, digits); 5]) }
}

test "the foot of the page is whole, however many sightings there are" {
  (explained, seen) = share_of((each(1..=11), each(1..=11)))
  sheets = seen.ceil_div(12)
  sheet = each(1, sheets)
  screen = drawn_whole((edit page) => draw_foot(edit page, explained, seen, sheet, sheets))
  expect shows(screen, "Your guess explains {explained} of {seen}.")
  expect shows(screen, "Sheet {sheet} of {sheets}")
}
