// What the tests of the screens share.
import extra/tui { Frame }
import ./paint { page_columns, page_rows }

// Returns whether the words stand on one line with nothing touching them, so that "lap 27/10" isn't
// found in "lap 27/105".
pub fn shows(screen: Str, phrase: Str) -> Bool {
  screen.lines().any(line => " {line} ".contains(" {phrase} "))
}

// A frame silently drops what falls outside it. So this draws on one that's larger than the page,
// expects that none of the extra room was used, and returns the text.
pub fn drawn_whole(draw: fn(edit Frame)) -> Text {
  var frame = Frame.new((2 * page_columns, 2 * page_rows))
  draw(edit frame)
  screen = frame.text()
  off_the_page = screen.lines().filter(line => tui.display_width(line) > page_columns)
  expect off_the_page == []
  expect screen.trim_end().lines().size <= page_rows
  screen
}
