// cats
//
// Plays Where the Cats Settle on the terminal.
import cli
import io
import screen_io { ScreenIo }
import terminal
import extra/term_ui as ui
import ./app { App }
import ./game { Game }
import ./season { Seed }
import ./view

// Where the Cats Settle: a café puzzle.
data Options {
  seed: Seed?,  // play café number N, whose cats and days are always the same
}

Options is cli.Cli { seed as "--seed N" }

// A random café gets a number that's short enough to pass on to a friend.
const random_seeds = 1_000_000

// How long the program has to finish after a signal such as SIGTERM.
const time_to_stop = 5s

// Takes over the terminal, runs the view until it ends, and then puts the terminal back.
fn run_on_screen(edit app: App) -> ui.Ending {
  (ending, received) = terminal.full_screen(time_to_stop, screen => with ScreenIo = screen.io() {
    options = ui.Options { uses_mouse: false, uses_alt: false }
    ui.run(edit app, options, (edit draft, edit provider) => with ui.View = edit provider {
      view.show(edit draft)
    })
  })

  // If a signal stopped the program, it exits by that signal once main has returned.
  if received is some(signal) { Signals.exit_with_signal(signal) }
  ending
}

fn main() -> u8 {
  options = cli.read<Options>("cats") catch e { return cli.report(e) }
  var app = App { game: Game(options.seed else Random.below(random_seeds)), screen: :rules }
  ending = run_on_screen(edit app) catch e {
    return io.report(1, "cats: can't use the terminal: {e}")
  }

  match ending {
    :quit => 0
    :interrupted => 130  // as a shell reports Ctrl-C
  }
}
