import ./cafe { Cat, Cell, Seat }
import ./letdown { Holder }
import ./paint
import ./screen_checks { drawn_whole }
import ./seating { Stay }

test "every wish fits its column in the list of guests" {
  (cat, next) = (each(Cat.all), each(Cat.all))
  wish = each(
    Wish.company(cat),
    :long_visit(cat),
    :sketch(cat),
    :treat(cat),
    :two_cats(cat, next),
    :peace,
  )
  expect wish_text(wish).char_count() <= 33
}

test stars_text {
  0 => "☆☆☆"
  2 => "★★☆"
}

test "every answer to w fits on the two lines under the guests" {
  guest = Guest.all.max_by(each => each.full_title.size) else panic("there are guests")
  cat = Cat.all.max_by(each => each.title.size) else panic("there are cats")
  spot = Spot.all.max_by(each => each.title.size) else panic("there are spots")
  cell = Cell { spot, hour: 5 }
  plain_letdown = Letdown.at(
    cell,
    each(
      Mishap.cat_came(cat),
      :wrong_activity(cat, each(Activity.all)),
      :asleep_elsewhere(cat, :spot(spot)),
      :spot_taken(Holder { cat, is_asleep: each(false, true) }, cat, :spot(spot)),
      :passed_over(cat, Stay { place: :loft }),
    ),
  )
  passed_over = Letdown.at(cell, :passed_over(cat, Stay { place: :spot(spot) }))
  text = each(
    try_answer(guest, plain_letdown, none),
    forecast_answer(guest, plain_letdown, []),
    try_answer(guest, passed_over, :meal(:cream)),
    try_answer(guest, passed_over, :offered(Seat {
      is_sunny: true,
      supply: each(Supply.all),
      has_guest: true,
    })),
    forecast_answer(guest, passed_over, [
      each(Motive.love(:cushion), :haunt, :tie, :unliked(spot)),
      :rival(cat),
      :shyness,
    ]),
  )

  lines = drawn_whole((edit page) => paint.put_prose(edit page, 0, text, paint.plain))
  expect lines.trim().lines().size <= 2 and lines.words().list().join(" ") == text
}

test "a sleeper that has the spot is said to be asleep" {
  mishap = Mishap.spot_taken(Holder { cat: :taro, is_asleep: true }, :ah_ma, :loft)
  expect mishap_text(mishap, :sofa, :past)
    == "Taro was asleep on the Sofa, and Ah-Ma went to the loft"
}

test motive_text {
  :shyness       => "as it's shy of guests"
  :rival(:ah_ma) => "to keep away from Ah-Ma"
  :haunt         => "its haunt"
  :tie           => "which is just as good, and higher in the table"
}

test observation_text {
  :offered(Seat {})                                  => ", which had nothing on offer"
  :offered(Seat { supply: :cream, has_guest: true }) => ", which had some cream and another guest"
}
