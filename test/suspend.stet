// Starts the built program, PROGRAM, from a real shell, suspends it straight after a try, and opens
// a copy of its file meanwhile.
import ./emulator { Emulator }

fn main() {
  var shell = Emulator("sh -i")
  for (keys, expected) in [
    ("\"$PROGRAM\" season --seed 1\n", "You run a cat café"),
    ("   f\r\x1a", "Stopped"),
    ("cp season copy && \"$PROGRAM\" copy; echo \"copy ended: $?\"\n", "· 1 try"),
    ("", "Window   ┏☼><> "),
    ("q", "copy ended: 0"),
    ("fg; echo \"game ended: $?\"\n", "· 1 try"),
    ("\rlc", "cushion ×0"),
    ("q", "game ended: 0"),
  ] {
    shell.press(keys, expected)
  }

  // The shell has nothing left to run, so it's killed on purpose.
  _ = take shell
}
