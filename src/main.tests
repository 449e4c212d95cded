// These tests run the real main on a simulated machine, so waiting takes no time.
import bytes { Bytes }
import file_details
import io
import sockets { FakeSignals }
import system { FakeEnv, FakeLog, FakeStdin, FakeStdout }
import tasks
import unix { FakeTerminal }
import extra/tui
import server/scenarios {
  CommandResult, DiskFault, HostProcess, becomes_true, main_host, read_file, read_file_bytes,
  remove_file, run_command, set_disk_fault, start_command, write_file,
}
import ./cafe { Cell, Supply, cat_count }
import ./game { Move }
import ./golden
import ./play/player { finishing_keys, second_day_keys, shift_down, status_on, winning_keys }
import ./taste { Taste }

fn screen(program: HostProcess) -> Text {
  var pane = tui.Pane.new(80, 24, 0)
  _ = pane.push(program.terminal_output().bytes)
  pane.frame(0).text()
}

// Types the keys, and waits for the screen to show the text.
fn press(program: HostProcess, keys: Str, expected: Str) {
  program.type_text(keys)
  expect becomes_true(2s, () => screen(program).contains(expected))
}

fn launch(arguments: Str, expected: Str) -> HostProcess {
  program = start_command(arguments, has_terminal: true)
  press(program, "", expected)
  program
}

const readme: [u8] = embed "../README.md"

test "the README's first day gives the screen that it shows" with scenarios {
  scenarios.run(main, autostart: false, () => {
    program = launch("--seed 1", "Café no. 1")
    press(program, "   jjhh1f\r\r", "★★★")
    expect readme.contains("```text\n{screen(program).trim_end()}\n```")
  })
}

test "with no file, quitting needs a y, and Ctrl-C isn't a success" with scenarios {
  scenarios.run(main, autostart: false, () => {
    (keys, code) = each(("y", 0), ("\x03", 130))
    program = launch("", "You run a cat café")
    press(program, "   q", "This season isn't saved")
    program.type_text(keys)
    expect program.wait_for_exit(1s) == code
  })
}

test "a season carries on from its file, however the last run ended" with scenarios {
  scenarios.run(main, autostart: false, () => {
    first = launch("season --seed 1", "Café no. 1")
    press(first, "   {winning_keys}\r\rnm", "Day 2 of 12")
    match each(0..4) {
      0 => first.type_text("q")
      1 => first.type_text("\x03")
      2 => first.signal(:term)
      else => {
        _ = tasks.sleep(1s)
        first.signal(:kill)
      }
    }

    _ = tasks.sleep(1s)
    second = launch("season", "Day 2 of 12")
    expect screen(second).contains("★ 3") and screen(second).contains(`\_/    `)
    press(second, "b", "fish 1/1")
  })
}

test "a plan that was tried before a break costs nothing after it" with scenarios {
  scenarios.run(main, autostart: false, () => {
    first = launch("season --seed 1", "Café no. 1")
    press(first, "   cjh1\r\r", "Wishes granted last time")
    table = screen(first).lines()[2..15].join("\n")
    first.type_text("q")
    expect first.wait_for_exit(1s) == 0

    second = launch("season", "· 1 try")
    press(second, "jh\r", "11:00  Ah-Ma pads over to the window.")
    press(second, "\r", "Wishes granted last time")
    expect screen(second).contains(table) and screen(second).contains("· 1 try")
  })
}

test "a solved day carries on without its last try, even if that disappointed" with scenarios {
  scenarios.run(main, autostart: false, () => {
    first = launch("season --seed 1", "Café no. 1")
    press(first, "   {winning_keys}\r\rX\r\r", "✗")
    first.type_text("q")
    expect first.wait_for_exit(1s) == 0

    second = launch("season", "Day 1 of 12")
    expect not screen(second).contains("✗")
    expect status_on(screen(second))
      == "★★★ You've pleased every guest. Press n to close for the night."
    press(second, "w", "There's nothing to explain yet.")
  })
}

test "a reading and the star that's owed for it carry on from the file" with scenarios {
  scenarios.run(main, autostart: false, () => {
    first = launch("season --seed 1", "Café no. 1")
    press(first, "   {winning_keys}\r\rbo", "Day 2 will pay one star")
    press(first, "yb", "A star is owed")
    expect screen(first).contains("★ 3") and screen(first).contains("★★★")
    first.type_text("q")
    expect first.wait_for_exit(1s) == 0

    second = launch("season", "A star is owed")
    press(second, "bo", "You already have a reading.")
    press(second, "bnbo", "You already have a reading.")
    press(second, "b{second_day_keys}\r\r", "★ 5")
    press(second, "n", "Day 3 of 12")
    expect not screen(second).contains("reading")
    press(second, "bo", "Day 3 will pay one star")
  })
}

test "a season that was saved before readings carries on without one" with scenarios {
  scenarios.run(main, autostart: false, () => {
    write_file("season", golden.day_two)
    program = launch("season", "Day 2 of 12")
    expect screen(program).contains("★ 3") and not screen(program).contains("reading")
    press(program, "b", "sun 4/5  cushion 0/0  fish 1/1  cream 0/0  lap 1/1")
    expect screen(program).contains("[fish    ]") and screen(program).contains("explains 1 of 5.")
    press(program, "o", "Day 2 will pay one star")
    press(program, "nb{second_day_keys}\r\r", "★ 6")
  })
}

test "a terminal that's made too small pauses the game, and Ctrl-C still saves" with scenarios {
  scenarios.run(main, autostart: false, () => {
    program = launch("season --seed 1", "Café no. 1")
    press(program, "   c", "cushion ×0")
    program.resize(80, 23)
    press(program, "", "Ctrl-C quits")
    program.type_text("c\x03")
    expect program.wait_for_exit(1s) == 130
    _ = launch("season", "cushion ×0")
  })
}

// Types the keys and Ctrl-Z with no pause. A scene resumes the program after a second, as fg would.
fn suspend_after(program: HostProcess, keys: Str) {
  program.type_text("{keys}\x1a")
  _ = tasks.sleep(100ms)
  expect screen(program).is_blank()
}

test "a try is in the file while the game is suspended, and then play goes on" with scenarios {
  scenarios.run(main, autostart: false, () => {
    program = launch("season --seed 1", "Café no. 1")
    suspend_after(program, "   f\r")
    write_file("copy", read_file_bytes("season") else panic("there's no file"))
    expect screen(launch("copy", "· 1 try")).contains("Window   ┏☼><> ")

    press(program, "", "· 1 try")
    press(program, "\rlc", "cushion ×0")
  })
}

test "Ctrl-Z suspends even if the save fails, and the failure shows afterward" with scenarios {
  scenarios.run(main, autostart: false, () => {
    program = launch("season --seed 1", "Café no. 1")
    set_disk_fault(:full)
    suspend_after(program, "   f\r")
    press(program, "", "can't save: the disk is full")
  })
}

test "with no file, Ctrl-Z just suspends" with scenarios {
  scenarios.run(main, autostart: false, () => {
    program = launch("--seed 1", "Café no. 1")
    before = all_files()
    suspend_after(program, "   f\r")
    press(program, "", "· 1 try")
    expect all_files() == before and not screen(program).contains("can't save")
  })
}

test "two runs on one file don't overwrite each other" with scenarios {
  scenarios.run(main, autostart: false, () => {
    first = launch("season --seed 1", "Café no. 1")
    second = launch("season", "Day 1 of 12")
    press(first, "   cq", "")
    expect first.wait_for_exit(1s) == 0

    press(second, "f", "another program has changed the file")
    press(second, "q", "This season isn't saved")
    second.type_text("y")
    expect second.wait_for_exit(1s) == 1
    _ = launch("season", "cushion ×0   f ><> fish ×1")
  })
}

test "a season isn't lost if its file is deleted after the last move" with scenarios {
  scenarios.run(main, autostart: false, () => {
    first = launch("season --seed 1", "Café no. 1")
    press(first, "   {winning_keys}\r\rn", "Day 2 of 12")
    _ = tasks.sleep(1s)
    remove_file("season")
    first.type_text("q")
    expect first.wait_for_exit(1s) == 0
    _ = launch("season", "Day 2 of 12")
  })
}

test "quitting needs a y if the last move can't be saved, however soon it comes" with scenarios {
  scenarios.run(main, autostart: false, () => {
    program = launch("season --seed 1", "Café no. 1")
    set_disk_fault(:full)
    press(program, "   {winning_keys}\r\rq", "This season isn't saved")

    // The player makes room, and tries again.
    set_disk_fault(:ok)
    program.type_text("nq")
    expect program.wait_for_exit(1s) == 0
    _ = launch("season", "★ 3")
  })
}

test "a guess that can't be saved is reported in the notebook" with scenarios {
  scenarios.run(main, autostart: false, () => {
    program = launch("season --seed 1", "Café no. 1")
    set_disk_fault(:full)
    press(program, "   bj", "can't save")
  })
}

test "a failed save gives its reason, however long the file's name is" with scenarios {
  scenarios.run(main, autostart: false, () => {
    program = launch("{"s".repeat(200)} --seed 1", "Café no. 1")
    set_disk_fault(:full)
    press(program, "   c", "the disk is full")
  })
}

test "a failed save is no longer reported once one has succeeded" with scenarios {
  scenarios.run(main, autostart: false, () => {
    program = launch("season --seed 1", "Café no. 1")
    set_disk_fault(:full)
    press(program, "   c", "can't save")
    set_disk_fault(:ok)
    expect becomes_true(1s, () => not screen(program).contains("can't save"))
  })
}

fn last_two_lines(program: HostProcess) -> List<Text> {
  screen(program).lines()[22..24].map(line => "{line.trim()}")
}

test "a failed save moves down for any answer to w, but not for a question" with scenarios {
  scenarios.run(main, autostart: false, () => {
    program = launch("season --seed 1", "Café no. 1")
    press(program, "   ", "Day 1 of 12")
    keys = last_two_lines(program)[1]
    write_file("season", "Dear diary")
    failure = "can't save: another program has changed the file"
    press(program, "", failure)
    expect last_two_lines(program) == [failure, keys]

    press(program, "w", "There's nothing to explain yet.")
    expect last_two_lines(program) == ["", failure]
    press(program, shift_down, keys)
    expect last_two_lines(program) == [failure, keys]

    offer = "Ask the owner for a reading? Day 1 will pay one star for it. (y/n)"
    press(program, "bo", offer)
    expect last_two_lines(program) == [failure, offer]
  })
}

// Makes saving fail and then work again, and presses a key in between.
fn expect_failure_shown_while_it_lasts(program: HostProcess, file: Str, key: Str) {
  set_disk_fault(:full)
  remove_file(file)
  expect becomes_true(1s, () => screen(program).contains("the disk is full"))
  program.type_text(key)
  _ = tasks.sleep(50ms)
  expect screen(program).contains("the disk is full")
  set_disk_fault(:ok)
  expect becomes_true(1s, () => not screen(program).contains("can't save"))
}

const screen_keys = [" ", "?", "b", "\r", "\t", "1", "n", "o"]

type Presses = List<u8> where 1 <= it.size <= 9
type NameLength = Int where 1 <= it <= 200

test "every screen says why saving fails, for just as long as it does" (
  presses: Presses,
  name_length: NameLength,
) with scenarios {
  set_time_limit(120s)
  scenarios.run(main, autostart: false, () => {
    (file, keys) = ("s".repeat(name_length), presses.map(n => screen_keys[n % screen_keys.size]))
    program = launch("{file} --seed 1", "Café no. 1")
    program.type_text(keys[1..].join(""))
    expect_failure_shown_while_it_lasts(program, file, keys[0])
  })
}

// Between them these make every kind of move, and reach every screen but the ending.
const move_keys = [
  " ",
  "?",
  "b",
  "\r",
  "\t",
  "o",
  "y",
  "f",
  "lc",
  "j",
  "X",
  "w",
  "boy",
  finishing_keys,
]

// The season that quitting leaves is the one to compare with.
fn expect_saved_while_suspended(program: HostProcess, keys: Str) {
  suspend_after(program, keys)
  meanwhile = read_file_bytes("season")
  _ = tasks.sleep(2s)
  program.type_text("\x03")
  expect program.wait_for_exit(1s) == 130
  expect meanwhile == read_file_bytes("season")
}

test "a suspended game's file has every move, on any screen" (presses: Presses, is_shrunk: Bool)
    with scenarios {
  set_time_limit(120s)
  scenarios.run(main, autostart: false, () => {
    program = launch("season --seed 1", "Café no. 1")
    var keys = "   " + presses.map(n => move_keys[n % move_keys.size]).join("")
    if is_shrunk {
      program.type_text(replace(edit keys, ""))
      _ = tasks.sleep(10ms)
      program.resize(80, 23)
      _ = tasks.sleep(10ms)
      expect screen(program).contains("need more room")
    }

    expect_saved_while_suspended(program, keys)
  })
}

test "a game that's suspended at its ending has that in its file too" with scenarios {
  set_time_limit(120s)
  scenarios.run(main, autostart: false, () => {
    program = launch("season --seed 1", "Café no. 1")
    expect_saved_while_suspended(program, "   " + finishing_keys.repeat(12))
    _ = launch("season", "The season is over")
  })
}

test "the ending says why saving fails too" with scenarios {
  scenarios.run(main, autostart: false, () => {
    write_file("season", golden.finished)
    expect_failure_shown_while_it_lasts(launch("season", "The season is over"), "season", " ")
  })
}

test "a season that was saved when repeats counted carries on as it was" with scenarios {
  scenarios.run(main, autostart: false, () => {
    write_file("season", golden.repeats)
    program = launch("season", "· 4 tries")
    expect screen(program).contains("★★☆")
    program.type_text("q")
    expect program.wait_for_exit(1s) == 0
    expect read_file_bytes("season") is some(saved) and saved == golden.repeats
  })
}

test "a file that isn't a season is left alone" with scenarios {
  scenarios.run(main, autostart: false, () => {
    write_file("diary", "Dear diary")
    ended = run_command("diary")
    expect ended.exit_code == 1 and ended.stderr.contains("doesn't hold a season")
    expect read_file("diary") == "Dear diary"
  })
}

const not_a_file = "it's a pipe, a socket or a device that can't be used here"

test "a named pipe is refused at once, and left alone" with scenarios {
  scenarios.run(main, autostart: false, () => {
    main_host().run_function(() => file_details.make_pipe("pipe", 0o600))
    program = start_command("pipe", has_terminal: true)
    expect program.wait_for_exit(100ms) == 1
    expect program.stderr() == "cats: can't load: \"pipe\": {not_a_file}\n"
    expect main_host().run_function(() => io.stat("pipe")?.kind) == :pipe
  })
}

test "a pipe that takes the file's place during play is reported" with scenarios {
  scenarios.run(main, autostart: false, () => {
    program = launch("season --seed 1", "Café no. 1")
    remove_file("season")
    main_host().run_function(() => file_details.make_pipe("season", 0o600))
    press(program, "", "can't save: {not_a_file}")
  })
}

test "a season carries on through a link to its file, and is saved there" with scenarios {
  scenarios.run(main, autostart: false, () => {
    first = launch("season --seed 1", "Café no. 1")
    press(first, "   cjh1\r\rq", "")
    expect first.wait_for_exit(1s) == 0
    main_host().run_function(() => file_details.make_symlink("season", "link"))

    second = launch("link", "· 1 try")
    press(second, "X\r\rq", "")
    expect second.wait_for_exit(1s) == 0
    _ = launch("season", "· 2 tries")
  })
}

test "it says why it can't start" with scenarios {
  scenarios.run(main, autostart: false, () => {
    _ = launch("season --seed 1", "Café no. 1")
    (arguments, code, reason) = each(
      ("", 1, "can't use the terminal"),
      ("missing/season", 1, "can't save"),
      ("season --seed 2", 1, "holds café no. 1, and not no. 2"),
      ("--seed -1", 2, "--seed"),
    )
    ended = run_command(arguments)
    expect ended.exit_code == code and ended.stderr.contains(reason)
  })
}

test "a start with no terminal leaves no new file" with scenarios {
  scenarios.run(main, autostart: false, () => {
    stderr = "cats: can't use the terminal: there's no terminal to read keys from or to draw on\n"
    expect run_command("new.cats") == CommandResult { exit_code: 1, stderr }
    expect read_file_bytes("new.cats") is none
    _ = launch("new.cats --seed 2", "Café no. 2")
  })
}

// A season that loads, but that the game would write differently, as its plan leaves out a field.
data TerseSeason {
  seed: Seed = 1,
  moves: List<Move> = [],
  plan: TersePlan = TersePlan {},
  guesses: [Taste; cat_count] = [Taste {}; cat_count],
}

data TersePlan { supplies: Map<Cell, Supply> = Map() }
TerseSeason is Bytes

test "a start with no terminal leaves a season's file as it was" with scenarios {
  scenarios.run(main, autostart: false, () => {
    season = each(copy golden.repeats, bytes.encode(TerseSeason {}))
    write_file("season", season)
    expect run_command("season").stderr.contains("can't use the terminal")
    expect read_file_bytes("season") == season
  })
}

fn all_files() -> Map<Text, List<u8>> { main_host().edit_disk(disk => copy disk.files) }

test "whatever stops a start, it makes no file and changes none" with scenarios {
  scenarios.run(main, autostart: false, () => {
    held: List<u8>? = each(none, copy golden.repeats, bytes.encode(TerseSeason {}), [0])
    if held is some(contents) { write_file("season", contents) }
    before = all_files()

    fault: DiskFault = each(:ok, :full, :error, :error_after(each(1..=3)))
    set_disk_fault(fault, optional: true)
    has_terminal = each(true, false)
    program = start_command("season --seed {each(1, 2)}", has_terminal: has_terminal)
    if program.wait_for_exit(100ms) is some(code) {
      expect code == 1 and all_files() == before
    } else {
      expect screen(program).contains(if held is none { "You run a cat café" } else { "Day 1" })
    }
  })
}

test "a new file that can't be written is reported before play begins" with scenarios {
  scenarios.run(main, autostart: false, () => {
    (file, fault) = each(("missing/season", DiskFault.ok), ("season", :full), ("season", :error))
    set_disk_fault(fault)
    program = start_command(file, has_terminal: true)
    expect program.wait_for_exit(100ms) == 1 and program.stderr().contains("can't save")
    expect not program.terminal_output().contains("You run a cat café")
  })
}

test "the terminal is put back after a quit or SIGTERM"
    with Env = FakeEnv.new(),
      Log = FakeLog.new(),
      Signals = FakeSignals.new(),
      Stdin = FakeStdin { input: [], stays_open: true },
      Stdout, Console = FakeStdout.new(),
      Terminal = FakeTerminal.new() {
  run_as_written()  // If the key or the signal were lost, the program would rightly keep running.
  if each(true, false) {
    Stdin.after(1s, "   qy")
    expect main() == 0
  } else {
    Signals.after(1s, :term)
    _ = main()
    expect Signals.exit_signal == :term
  }

  expect Terminal.mode is :normal
}
