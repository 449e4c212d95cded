// Why the notebook has just what the player saw.
part of notebook

// What's written down of a day that the cats really had is what anyone could see.
pub proof fn sighting_is_true(
  tastes: Tastes,
  layout: [Seats; hour_count],
  day: DayNumber,
  hour: Hour,
  cat: Cat,
) {
  require run_day(tastes, layout)[hour].is_awake(Int(cat))
  claim sighting_of(cat, day, hour, layout[hour], run_day(tastes, layout)[hour])
    .is_true_of(layout, run_day(tastes, layout))
  claim sighting_of(cat, day, hour, layout[hour], run_day(tastes, layout)[hour])
    .fits(tastes[Int(cat)])

  (hours, turn) = (run_day(tastes, layout), Int(cat))
  if hours[hour].stays[turn].activity is :eating and hour + 2 < hour_count {
    prove hours[hour].stays[turn].sleep_ahead == tastes[turn].nap_hours
    prove hours[hour + 1].stays[turn].place == hours[hour].stays[turn].place
    prove hours[hour + 1].stays[turn].activity is :napping
    prove (hours[hour + 2].stays[turn].activity is :napping) == (tastes[turn].nap_hours == 2)
  }
}

// A cat always makes the same choice from the same scene, so skipping a repeat loses nothing.
pub proof fn repeat_is_told(
  notebook: Notebook,
  tastes: Tastes,
  sighting: Sighting,
  layout: [Seats; hour_count],
  hours: [Seating],
) {
  require tastes.size == cat_count,
    every seen in notebook.sightings { seen.fits(tastes[Int(seen.cat)]) }
  require sighting.fits(tastes[Int(sighting.cat)]),
    sighting.is_true_of(layout, hours),
    notebook.knows(sighting)
  claim any seen in notebook.sightings { seen.tells_of(sighting.cat, sighting.hour, layout, hours) }
}
