// The colors and symbols that the screens share. The sun, the cursor and the verdicts have symbols
// as well as colors, so the game can be played with NO_COLOR.
import extra/tui { Color, Frame, Run, Style }
import ./cafe { Cat, Supply }

// Every screen is drawn on a page of this size.
pub const page_columns = 80
pub const page_rows = 24

pub const backdrop = Color.numbered(233)
pub const sunlight = Color.numbered(94)
pub const highlight = Color.numbered(24)

pub const plain = Style { color: :numbered(253), background: backdrop }
pub const strong = Style { ..plain, color: :numbered(230), bold: true }
pub const faint = Style { ..plain, color: :numbered(246) }
pub const rule = Style { ..plain, color: :numbered(239) }
pub const gold = Style { ..plain, color: :numbered(220) }
pub const good = Style { ..plain, color: :numbered(120) }
pub const bad = Style { ..plain, color: :numbered(210) }

// The background of every other row is a little lighter.
pub fn stripe(index: Int) -> Color {
  :numbered(if index % 2 == 0 { 236 } else { 234 })
}

pub fn over(background: Color, style: Style) -> Style { Style { ..style, background } }

table coat_color(cat: Cat) -> u8 {
  :ah_ma  => 252
  :oolong => 215
  :taro   => 183
  :mochi  => 218
  :boba   => 116
}

pub fn coat(cat: Cat) -> Style {
  Style { ..plain, color: :numbered(coat_color(cat)), bold: true }
}

pub table icon(supply: Supply) -> Run {
  :cushion => Run { text: "≈≈≈", style: Style { ..plain, color: :numbered(203), bold: true } }
  :fish    => Run { text: "><>", style: Style { ..plain, color: :numbered(117), bold: true } }
  :cream   => Run { text: `\_/`, style: strong }
}

pub fn blank(size: (Int, Int)) -> Frame {
  var frame = Frame.new(size)
  for row in 0..frame.rows { frame.put(0, row, " ".repeat(frame.columns), plain) }
  frame
}

// Writes each key and what it does along the bottom of the page.
pub fn put_keys(edit page: Frame, keys: [(Str, Str)]) {
  page.put(0, page_rows - 1, "", plain)
  for (key, action) in keys {
    page.append(" {key}", gold)
    page.append(" {action} ", faint)
  }
}

// Replaces a whole row of the page.
pub fn put_line(edit page: Frame, row: Int, text: Str, style: Style) {
  page.put(0, row, " {text}".pad_end(page_columns), style)
}

// Writes a paragraph across the page.
pub fn put_prose(edit page: Frame, first_row: Int, text: Str, style: Style) {
  for i, line in tui.wrap([Run { text, style }], page_columns - 2) {
    page.put_row(1, first_row + i, line)
  }
}
