import ./cafe { Cat, Cell, Seat }
import ./letdown { Holder }
import ./paint
import ./screen_checks { drawn_whole }
import ./seating { Stay }

test "every wish fits its column in the list of guests" {
  (cat, next) = (each(Cat.all), each(Cat.all))
  wish = each(
    Wish.company(cat),
    :long_visit(cat),
    :sketch(cat),
    :treat(cat),
    :two_cats(cat, next),
    :peace,
  )
  expect wish_text(wish).char_count() <= 33
}

test stars_text {
  0 => "☆☆☆"
  2 => "★★☆"
}

test "every answer to w fits on the two lines under the guests" {
  guest = Guest.all.max_by(each => each.full_title.size) else panic("there are guests")
  cat = Cat.all.max_by(each => each.title.size) else panic("there are cats")
  spot = Spot.all.max_by(each => each.title.size) else panic("there are spots")
  passed_over = Mishap.passed_over(cat, Stay { place: :spot(spot) })
  (mishap, motives): (Mishap, List<Motive>) = each(
    (Mishap.cat_came(cat), []),
    (:wrong_activity(cat, each(Activity.all)), []),
    (:asleep_elsewhere(cat, :spot(spot)), []),
    (:spot_taken(Holder { cat, is_asleep: each(false, true) }, cat, :spot(spot)), []),
    (
      passed_over,
      [each(Motive.love(:cushion), :haunt, :tie, :unliked(spot)), :rival(cat), :shyness],
    ),
    (passed_over, [:meal(:cream)]),
    (:passed_over(cat, Stay { place: :loft }), []),
    (passed_over, [:unknown(Seat { is_sunny: true, supply: each(Supply.all), has_guest: true })]),
  )

  text = letdown_text(guest, :at(Cell { spot, hour: 5 }, mishap), motives, each(Tense.all))
  lines = drawn_whole((edit page) => paint.put_prose(edit page, 0, text, paint.plain))
  expect lines.trim().lines().size <= 2 and lines.words().list().join(" ") == text
}

test "a sleeper that has the spot is said to be asleep" {
  mishap = Mishap.spot_taken(Holder { cat: :taro, is_asleep: true }, :ah_ma, :loft)
  expect mishap_text(mishap, :sofa, :past)
    == "Taro was asleep on the Sofa, and Ah-Ma went to the loft"
}

test motive_text {
  :shyness, :forecast       => "as it's shy of guests"
  :rival(:ah_ma), :forecast => "to keep away from Ah-Ma"
  :haunt, :forecast         => "its haunt"
  :tie, :forecast           => "which is just as good, and higher in the table"
  :unknown(Seat {}), :past  => "which had nothing on offer"
  :unknown(Seat { supply: :cream, has_guest: true }), :past => "which had some cream and another guest"
}
