const sun_lover = Taste { loves: [:sun, :fish, :cushion], haunt: :counter, rival: :ah_ma }

fn scene(offers: [(Spot, Seat)], sitters: [(Cat, Spot)] = []) -> Scene {
  var made = Scene { seats: [Seat {}; 6], taken: [none; 5] }
  for (spot, seat) in offers { made.seats[Int(spot)] = seat }
  for (cat, spot) in sitters { made.taken[Int(cat)] = spot }
  made
}

test "the dearest love beats all the others together" {
  offers = [(Spot.counter, Seat { supply: :fish }), (Spot.sofa, Seat { is_sunny: true })]
  expect sun_lover.choose(scene(offers)) == :spot(:sofa)
}

test "a lesser love breaks a tie, and then the spot nearest the window does" {
  sunny = Seat { is_sunny: true }
  sunny_cushion = Seat { is_sunny: true, supply: :cushion }
  expect sun_lover.choose(scene([(:sofa, sunny), (:tatami, sunny_cushion)])) == :spot(:tatami)
  expect sun_lover.choose(scene([(:sofa, sunny), (:tatami, sunny)])) == :spot(:sofa)
}

test "with nothing that it loves, a cat goes to its haunt, or else to the loft" {
  offers = [(Spot.sofa, Seat { supply: :cream, has_guest: true })]
  expect sun_lover.choose(scene(offers)) == :spot(:counter)
  expect sun_lover.choose(scene(offers, [(:oolong, :counter)])) == :loft
}

test "a cat keeps off both sides of its rival, and doesn't mind other cats" {
  offers = [(Spot.bookcase, Seat { is_sunny: true })]
  expect sun_lover.choose(scene(offers, [(:ah_ma, each(:window, :sofa))])) == :spot(:counter)
  expect sun_lover.choose(scene(offers, [(:ah_ma, :tatami)])) == :spot(:bookcase)
  expect sun_lover.choose(scene(offers, [(:oolong, :sofa)])) == :spot(:bookcase)
}

test "a shy cat gives up the sun to avoid a guest" {
  offers = [(Spot.sofa, Seat { is_sunny: true, has_guest: true })]
  expect Taste { ..sun_lover, is_shy: true }.choose(scene(offers)) == :spot(:counter)
}

test "a cat eats only the snack that it loves" {
  expect sun_lover.eats_at(Seat { supply: :fish })
  expect not sun_lover.eats_at(Seat { supply: each(:cream, :cushion) })
}
