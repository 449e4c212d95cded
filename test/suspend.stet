// Starts the built program, PROGRAM, from a real shell, suspends it straight after a try, and opens
// a copy of its file meanwhile.
import exec
import extra/tui
import ./emulator { wait_for }

fn main() {
  options = exec.Start {
    input: :terminal,
    output: :terminal,
    error: :terminal,
    rows: 24,
    columns: 80,
    input_permit: exec.any_input(),
  }

  :started(shell) = exec.start("sh -i", options) else panic("the shell didn't start")
  terminal = Exec.stream(shell, :input) else panic("it has no terminal")
  var screen = tui.Pane.new(80, 24, 0)
  for (keys, expected) in [
    ("\"$PROGRAM\" season --seed 1\n", "You run a cat café"),
    ("   f\r\x1a", "Stopped"),
    ("cp season copy && \"$PROGRAM\" copy; echo \"copy ended: $?\"\n", "· 1 try"),
    ("", "Window   ┏☼><> "),
    ("q", "copy ended: 0"),
    ("fg; echo \"game ended: $?\"\n", "· 1 try"),
    ("\rlc", "cushion ×0"),
    ("q", "game ended: 0"),
  ] {
    terminal.add(keys.bytes)
    wait_for(terminal, edit screen, expected)
  }

  // The shell has nothing left to run, so it's killed on purpose.
  _ = take shell
}
