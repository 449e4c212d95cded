// cats [FILE] [--seed N]
//
// Plays Where the Cats Settle on the terminal.
import cli
import io
import screen_io { ScreenIo }
import terminal
import extra/term_ui as ui
import ./app { App }
import ./game { Game }
import ./record
import ./save_file { ChangedElsewhere, SaveFile }
import ./season { Seed }
import ./view

// Where the Cats Settle: a café puzzle.
data Options {
  file: cli.File?,  // keep the season in this file, and carry on from it if it's there
  seed: Seed?,      // play café number N, whose cats and days are always the same
}

Options is cli.Cli { file as "FILE", seed as "--seed N" }

// A random café gets a number that's short enough to pass on to a friend.
const random_seeds = 1_000_000

const save_interval = 500ms

// How long the program has to finish after a signal such as SIGTERM.
const time_to_stop = 5s

type State { app: App, file: SaveFile? }

type Failure { message: LogLine }

fn new_season(seed: Seed?) -> App {
  App { game: Game(seed else Random.below(random_seeds)), screen: :rules }
}

fn start(options: Options) -> State {
  name = options.file else return State { app: new_season(options.seed), file: none }
  (file, saved) = save_file.open(name.path()) catch e {
    fail Failure { message: "can't load: {e}" }
  }

  contents = saved else return State { app: new_season(options.seed), file }
  game = record.decode(contents)
    else fail Failure { message: "that file doesn't hold a season of this game" }
  if options.seed is some(seed) and seed != game.seed {
    fail Failure { message: "that file holds café no. {game.seed}, and not no. {seed}" }
  }

  State { app: App { game }, file }
}

fn State.save(edit self) {
  claim if succeeds and old @file is not none { SaveFile.save returned _ }

  edit file = @file else return
  file.save(record.encode(@app.game)) catch e {
    // The screen has one line for this, so it goes without the file's name.
    @app.save_failure = match e {
      io.Error(error) => "{error.reason}"
      ChangedElsewhere(change) => "{change}"
    }

    fail Failure { message: "can't save: {e}" }
  }

  @app.save_failure = none
}

// Play goes on after a failure, which the screen shows, and the save is tried again.
fn State.autosave(edit self) {
  if @file is not none and ui.every("save", save_interval) {
    @save() catch _ {}
  }
}

// The timer that saves stops with the program. This passes Ctrl-Z on to the library, which then
// suspends, whether or not the save worked.
fn State.save_before_suspending(edit self) {
  ui.intercept_keys(event => {
    if event is :key(:char('z'), :ctrl) {
      @save() catch _ {}
    }

    false
  })
}

// There's no need to ask before quitting if the season can be saved there and then.
fn State.quit_if_saved(edit self) {
  claim before ui.quit() { last State.save returned _ }
  claim if old @file is none { ui.quit never called }

  if @file is none or @app.message != :question(:quit) { return }
  @save() catch _ {
    @app.ask(:quit_unsaved)
    return
  }

  @app.message = none
  ui.quit()
}

// Takes over the terminal, runs the view until it ends, and then puts the terminal back.
fn run_on_screen(edit state: State) -> ui.Ending {
  claim never uses ui.quit except [view.handle_key, State.quit_if_saved]

  // No timer and no screen makes a move, so the claims about the keys cover every one.
  claim never uses Game.open except [view.handle_key]
  claim never uses Game.replay_saved_try
  claim never uses Game.ask_owner except [view.handle_key]
  claim never uses Game.next_day except [view.handle_key]
  claim never uses Game.take_reading except [view.handle_key]

  (ending, received) = terminal.full_screen(time_to_stop, screen => with ScreenIo = screen.io() {
    // Nothing can stop play now, so the file can be made. If that fails, the screen says so.
    state.save() catch _ {}
    options = ui.Options { uses_mouse: false, uses_alt: false }
    ui.run(edit state, options, (edit draft, edit provider) => with ui.View = edit provider {
      view.show(edit draft.app)
      draft.autosave()
      draft.save_before_suspending()
      draft.quit_if_saved()
    })
  }) catch e {
    fail Failure { message: "can't use the terminal: {e}" }
  }

  // If a signal stopped the program, it exits by that signal once main has returned.
  if received is some(signal) { Signals.exit_with_signal(signal) }
  ending
}

fn play(options: Options) -> ui.Ending {
  // A run that never gets as far as play saves nothing.
  claim ui.run called or SaveFile.save never called

  var state = start(options)

  // A new file that can't be written is reported before there's anything to lose.
  if state.file is some(file) {
    file.rehearse(record.encode(state.app.game)) catch e {
      fail Failure { message: "can't save: {e}" }
    }
  }

  ending = run_on_screen(edit state)
  state.save()
  ending
}

fn main() -> u8 {
  options = cli.read<Options>("cats") catch e { return cli.report(e) }
  ending = play(options) catch failure { return io.report(1, "cats: {failure.message}") }
  match ending {
    :quit => 0
    :interrupted => 130  // as a shell reports Ctrl-C
  }
}
