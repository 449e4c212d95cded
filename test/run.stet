// Plays a whole season in the built program, PROGRAM, on a terminal of its own, with a break in the
// middle. The café is a random one, since any of them can be solved. Then it reads the notebook of
// a long season, without a reading and with one, and asks why its guests went without.
import settings
import tasks
import /src/golden
import /src/save_file
import ./emulator { Emulator }

// Starts the program, calls `play` with its terminal, and then quits.
fn session<E>(play: fn(edit Emulator) fails E) {
  program = settings.program("PROGRAM") else panic("PROGRAM isn't set")
  var game = Emulator("{program} season")
  play(edit game)
  game.quit()
}

fn play_day(edit game: Emulator, number: Int) {
  game.press("", "Day {number} of 12")
  game.press("oy\r\r", "☆☆☆")
  game.press("n", "")
}

fn main() {
  session((edit game) => {
    game.press("", "You run a cat café")
    game.press("   ", "")
    for number in 1..=6 { play_day(edit game, number) }
  })

  session((edit game) => {
    for number in 7..=12 { play_day(edit game, number) }
    game.press("", "The season is over")
  })

  var file = save_file.open("season").0
  file.save(copy golden.forty_a_day)
  session((edit game) => {
    game.press("", "Day 12 of 12")
    game.press("b", "lap 170/668")
    game.press("\t\t\x1b[5~", "Sheet 131 of 131")

    // Each of these keys has the page of 1,571 sightings read again, and they share one time limit.
    tasks.limit_waits(10s, () => game.press("oy{"j".repeat(120)}lll", "Possible: Balcony"))

    // These go round the last day's four guests a hundred times.
    tasks.limit_waits(10s, () => game.press("bX\r\r{"w".repeat(400)}", "wasn't seated."))
  })
}
