import ./screen_checks { drawn_whole, shows }

test "the day, the tries and the stars are whole, however many tries were made" {
  (day, weather, stars) = (each(1, day_count), each(Weather.all), each(0, 36))

  // This gives every length that a Size can have, from two digits up.
  for power in 1..=16 {
    tries = 10.pow(power)
    screen = drawn_whole((edit page) => {
      draw_heading(edit page, day, weather, tries)
      draw_stars(edit page, stars)
    })

    expect shows(screen, "Day {day} of 12 · {weather.title} · {tries.with_commas()} tries")
    expect shows(screen, "★ {stars}")
  }
}
