// Plays a whole season in the built program, PROGRAM, on a terminal of its own, with a break in the
// middle. The café is a random one, since any of them can be solved. Then it reads the notebook of
// a long season, without a reading and with one, and asks why its guests went without.
import exec
import net
import settings
import tasks
import extra/tui
import /src/golden
import /src/save_file
import ./emulator { wait_for }

// Starts the program, calls `play` with its terminal, and then quits.
fn session<E>(play: fn(net.Conn, edit tui.Pane) fails E) {
  program = settings.program("PROGRAM") else panic("PROGRAM isn't set")
  options = exec.Start {
    input: :terminal,
    output: :terminal,
    rows: 24,
    columns: 80,
    input_permit: exec.any_input(),
  }

  :started(child) = exec.start("{program} season", options) else panic("it didn't start")
  terminal = Exec.stream(child, :input) else panic("it has no terminal")
  var screen = tui.Pane.new(80, 24, 0)
  play(terminal, edit screen)
  terminal.add("q".bytes)

  // Read to the end, since it can't end while the terminal's buffer is full.
  while tasks.limit_waits(10s, () => terminal.next()) is not none {}
  if not exec.wait_for_end(child) is :exited(0) { panic("it didn't end cleanly") }
}

fn play_day(terminal: net.Conn, edit screen: tui.Pane, number: Int) {
  wait_for(terminal, edit screen, "Day {number} of 12")
  terminal.add("oy\r\r".bytes)
  wait_for(terminal, edit screen, "☆☆☆")
  terminal.add("n".bytes)
}

fn main() {
  session((terminal, edit screen) => {
    wait_for(terminal, edit screen, "You run a cat café")
    terminal.add("   ".bytes)
    for number in 1..=6 { play_day(terminal, edit screen, number) }
  })

  session((terminal, edit screen) => {
    for number in 7..=12 { play_day(terminal, edit screen, number) }
    wait_for(terminal, edit screen, "The season is over")
  })

  var file = save_file.open("season").0
  file.save(copy golden.forty_a_day)
  session((terminal, edit screen) => {
    wait_for(terminal, edit screen, "Day 12 of 12")
    terminal.add("b".bytes)
    wait_for(terminal, edit screen, "lap 170/668")
    terminal.add("\t\t\x1b[5~".bytes)
    wait_for(terminal, edit screen, "Sheet 131 of 131")

    // Each of these keys has the page of 1,571 sightings read again, and they share one time limit.
    terminal.add("oy{"j".repeat(120)}lll".bytes)
    tasks.limit_waits(10s, () => wait_for(terminal, edit screen, "Possible: Balcony"))

    // These go round the last day's four guests a hundred times.
    terminal.add("bX\r\r{"w".repeat(400)}".bytes)
    tasks.limit_waits(10s, () => wait_for(terminal, edit screen, "wasn't seated."))
  })
}
