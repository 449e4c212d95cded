import ./cafe { Cat }

test "every wish fits its column in the list of guests" {
  (cat, next) = (each(Cat.all), each(Cat.all))
  wish = each(
    Wish.company(cat),
    :long_visit(cat),
    :sketch(cat),
    :treat(cat),
    :two_cats(cat, next),
    :peace,
  )
  expect wish_text(wish).char_count() <= 33
}

test stars_text {
  0 => "☆☆☆"
  2 => "★★☆"
}
