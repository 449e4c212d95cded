// The view as a whole, on terminals of any size. Each screen's own tests are in play/.
import ./play/player { all_keys, first_day, winning_keys }
import ./screen_checks { drawn_whole, shows }

// This is for Player, which can't draw a page itself.
pub fn expect_to_fit(app: App) { _ = drawn_whole((edit page) => draw_screen(edit page, app)) }

test "a small terminal is told what the game needs, and a large one has it in the middle" {
  var player = first_day()
  player.session.resize(each((79, 24), (80, 23)))
  expect player.press("").contains("80 columns by 24 rows")
  player.session.resize((100, 30))
  expect player.press("").lines()[3].starts_with("{" ".repeat(11)}Where the Cats Settle")
}

test "a narrow terminal is told the whole of both numbers" {
  var player = first_day()
  for columns in 2..80 {
    player.session.resize((columns, 24))
    notice = player.press("")
    expect shows(notice, "80") and shows(notice, "24")
  }
}

test "a terminal with no room at all doesn't stop the game" {
  var player = first_day()
  player.session.resize((each(0, 1), each(0, 1)))
  _ = player.press("")
  player.session.resize((80, 24))
  expect player.press("").contains("Day 1 of 12")
}

test "pressing Enter at the notice on a small terminal costs no stars" {
  var player = first_day()
  player.session.resize((80, 23))
  expect player.press("\r\r\r\r").contains("need more room")
  player.session.resize((80, 24))
  expect player.press("{winning_keys}\r\r").contains("★★★")
}

type Presses = List<u8> where it.size <= 60

test "no keys break the screen, or make a plan that can't be carried out" (presses: Presses) {
  set_time_limit(120s)
  var player = first_day()
  for press in presses {
    _ = player.press(all_keys[press % all_keys.size])
    expect player.app.game.day().refusal(player.app.game.plan) is none
  }
}

type SmallSize { columns: Int where 0 <= it <= 100, rows: Int where 0 <= it <= 30 }
  where columns < 80 or rows < 24

type FewPresses = List<u8> where it.size <= 12

test "no key and no timer changes anything while the terminal is too small" (
  before: FewPresses,
  unseen: FewPresses,
  size: SmallSize,
) {
  set_time_limit(120s)
  var player = first_day()
  for press in before { _ = player.press(all_keys[press % all_keys.size]) }

  app = copy player.app
  player.session.resize((size.columns, size.rows))
  _ = player.press("")  // The real loop draws as soon as the size changes.
  for press in unseen {
    player.session.advance(1s)
    _ = player.press(all_keys[press % all_keys.size])
    expect player.app == app
  }
}
