import ./cafe { Cell }
import ./guests { Area, Request }
import ./taste { Taste }

test "a puzzle can't be made from a plan that leaves a guest without" {
  cell = Cell { spot: :sofa, hour: 0 }
  request = Request { guest: :lin, wish: :company(:ah_ma), area: Area { first: cell, last: cell } }
  day = Day { weather: :plum_rain, requests: [request], stock: [] }
  plan = Plan { arrivals: Map.of_pairs([(request.guest, cell)]) }
  expect Puzzle.checked([Taste { haunt: :sofa }], day, plan) is not none
  expect Puzzle.checked([Taste { haunt: :window }], day, plan) is none
}
