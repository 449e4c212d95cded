fn sunny_spots(weather: Weather, hour: Hour) -> List<Spot> {
  Spot.all.filter(spot => weather.shines_on(Cell { spot, hour }))
}

test sunny_spots {
  :clear, 0     => [:window]
  :clear, 5     => [:balcony]
  :blazing, 2   => [:sofa, :tatami]
  :blazing, 5   => [:balcony]
  :haze, 2      => []
  :haze, 3      => [:tatami]
  :thunder, 2   => [:sofa]
  :thunder, 3   => []
  :plum_rain, 1 => []
}

expect clock_time(0) == "11:00" and clock_time(5) == "16:00"
