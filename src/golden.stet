// Seasons that earlier releases saved, for the tests and the scripts. The game doesn't use them.

// All twelve days, each won with the owner's plan at the second try. The first release saved it.
pub const finished: [u8] = embed "golden/season.cats"

// Two seasons that a player saved on day 12, with the first release.
pub const four_a_day: [u8] = embed "golden/four-a-day.cats"
pub const forty_a_day: [u8] = embed "golden/forty-a-day.cats"

// Day 1 was opened three times with an empty table, and then won, when every opening was a try.
pub const repeats: [u8] = embed "golden/repeats.cats"

// Day 1 was won at the first try, and day 2 begun, with the last code that had no readings.
pub const day_two: [u8] = embed "golden/day-two.cats"
