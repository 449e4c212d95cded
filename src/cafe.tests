fn sunny_spots(weather: Weather, hour: Hour) -> List<Spot> {
  Spot.all.filter(spot => weather.shines_on(Cell { spot, hour }))
}

test sunny_spots {
  :clear, 0     => [:window]
  :clear, 5     => [:balcony]
  :blazing, 2   => [:sofa, :tatami]
  :blazing, 5   => [:balcony]
  :haze, 2      => []
  :haze, 3      => [:tatami]
  :thunder, 2   => [:sofa]
  :thunder, 3   => []
  :plum_rain, 1 => []
}

// Returns the sunny spots of each hour, numbered from the window.
fn course_of_sun(weather: Weather) -> Text {
  var hours = List<Text>()
  for hour in 0..hour_count {
    hours.push(sunny_spots(weather, hour).map(spot => "{Int(spot) + 1}").join(""))
  }

  hours.join("|")
}

test course_of_sun {
  :clear     => "1|2|3|4|5|6"
  :blazing   => "12|23|34|45|56|6"
  :haze      => "|||4|5|6"
  :thunder   => "1|2|3|||"
  :plum_rain => "|||||"
}

expect clock_time(0) == "11:00" and clock_time(5) == "16:00"
