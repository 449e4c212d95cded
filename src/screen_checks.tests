// What the tests of the screens share.

// Returns whether the words stand on one line with nothing touching them, so that "lap 27/10" isn't
// found in "lap 27/105".
pub fn shows(screen: Str, phrase: Str) -> Bool {
  screen.lines().any(line => " {line} ".contains(" {phrase} "))
}
