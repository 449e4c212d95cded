import ./cafe { Seat, Spot }
import ./day { run_day }
import ./taste { Taste }

test "a day is told turn by turn" {
  cats = [
    Taste { loves: [:cushion, none, none], haunt: :window },
    Taste { loves: [:fish, none, none], haunt: :sofa },
    Taste { haunt: :tatami, rival: :ah_ma },
  ]

  var layout = [[Seat {}; 6]; 6]
  layout[1][Int(Spot.sofa)].supply = :cushion
  layout[1][Int(Spot.tatami)].supply = :fish
  hours = run_day(copy cats[..], layout)

  var lines = List<Text>(), turn: Turn? = first_turn
  while turn is some(current) {
    lines.push(current.tell(hours))
    turn = current.next(3)
  }

  expect lines.size == 18
  expect lines[2..9] == [
    "11:00  Taro pads over to the tatami.",
    "12:00  Ah-Ma takes the sofa from Oolong.",
    "12:00  Oolong, unseated by Ah-Ma, takes the tatami from Taro, and tucks in.",
    "12:00  Taro, unseated by Oolong, retreats to the loft.",
    "13:00  Ah-Ma pads over to the window.",
    "13:00  Oolong is fast asleep.",
    "13:00  Taro stays put.",
  ]
}
