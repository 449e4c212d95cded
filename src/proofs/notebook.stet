// Why the notebook has just what the player saw.
part of notebook

// What's written down of a day that the cats really had is what anyone could see.
pub proof fn sighting_is_true(
  tastes: Tastes,
  layout: [Seats; hour_count],
  day: DayNumber,
  hour: Hour,
  cat: Cat,
) {
  require run_day(tastes, layout)[hour].is_awake(Int(cat))
  claim sighting_of(cat, day, hour, layout[hour], run_day(tastes, layout)[hour])
    .is_true_of(layout, run_day(tastes, layout))
  claim sighting_of(cat, day, hour, layout[hour], run_day(tastes, layout)[hour])
    .fits(tastes[Int(cat)])
}

// A cat always makes the same choice from the same scene, so skipping a repeat loses nothing.
pub proof fn repeat_is_told(
  notebook: Notebook,
  tastes: Tastes,
  sighting: Sighting,
  layout: [Seats; hour_count],
  hours: [Seating],
) {
  require tastes.size == cat_count,
    every seen in notebook.sightings { seen.fits(tastes[Int(seen.cat)]) }
  require sighting.fits(tastes[Int(sighting.cat)]),
    sighting.is_true_of(layout, hours),
    notebook.knows(sighting)
  claim any seen in notebook.sightings { seen.tells_of(sighting.cat, sighting.hour, layout, hours) }
}

// Recording a day that the cats really had adds only what's true, and leaves no choice out.
// `tastes` are those of all five cats, and `present` of those that have moved in.
pub proof fn day_is_told(
  before: Notebook,
  after: Notebook,
  tastes: Tastes,
  present: Tastes,
  day: DayNumber,
  layout: [Seats; hour_count],
) {
  require tastes.size == cat_count, every i, taste in present { taste == tastes[i] }
  require every seen in before.sightings { seen.fits(tastes[Int(seen.cat)]) }
  require after.has_recorded(before, day, layout, run_day(present, layout))

  spec hours = run_day(present, layout)
  claim every seen in after.sightings { seen.fits(tastes[Int(seen.cat)]) }
  claim every seen in after.sightings[before.sightings.size..] {
    seen.day == day and seen.is_true_of(layout, hours)
  }

  claim after.tells_all_of(layout, hours)

  prove every seen in after.sightings[before.sightings.size..] {
    seen.is_true_of(layout, hours) and seen.fits(tastes[Int(seen.cat)])
  } by {
    sighting_is_true(present, layout, day, seen.hour, seen.cat)
  }

  prove every hour: Hour {
    every cat: Cat {
      if hours[hour].is_awake(Int(cat)) {
        any seen in after.sightings { seen.tells_of(cat, hour, layout, hours) }
      }
    }
  } by {
    sighting_is_true(present, layout, day, hour, cat)

    // The notebook may have skipped this sighting, for an earlier one of the same choice.
    repeat_is_told(
      after,
      tastes,
      sighting_of(cat, day, hour, layout[hour], hours[hour]),
      layout,
      hours,
    )
  }
}

// Returns the sightings once the first `turns` cats of an hour have been written down.
pub spec fn after_turns(
  sightings: [Sighting],
  day: DayNumber,
  hour: Hour,
  seats: Seats,
  seating: Seating,
  turns: Int,
) -> [Sighting] {
  if turns <= 0 { return sightings }
  before = after_turns(sightings, day, hour, seats, seating, turns - 1)
  if not seating.is_awake(turns - 1) { return before }
  latest = sighting_of(Cat.all[turns - 1], day, hour, seats, seating)
  if any seen in before { latest.adds_nothing_to(seen) } { before } else { before + [latest] }
}

// Returns the sightings once the first `count` hours of a day have been written down.
pub spec fn after_hours(
  sightings: [Sighting],
  day: DayNumber,
  layout: [Seats; hour_count],
  hours: [Seating],
  count: Int,
) -> [Sighting] {
  if not (0 < count <= min(hours.size, hour_count)) { return sightings }
  hour = count - 1
  before = after_hours(sightings, day, layout, hours, hour)
  after_turns(before, day, hour, layout[hour], hours[hour], hours[hour].stays.size)
}

// Whether the cats were seen in the same places, doing the same things. How long they would have
// slept on after closing time may differ.
pub spec fn went_alike(a: [Seating], b: [Seating]) -> Bool {
  a.size == b.size and every hour in 0..a.size {
    a[hour].stays.size == b[hour].stays.size and every cat, stay in a[hour].stays {
      stay.place == b[hour].stays[cat].place and stay.activity == b[hour].stays[cat].activity
    }
  }
}

proof fn turns_are_noted_alike(
  sightings: [Sighting],
  day: DayNumber,
  hour: Hour,
  layout: [Seats; hour_count],
  a: Tastes,
  b: Tastes,
  turns: Int,
) {
  require went_alike(run_day(a, layout), run_day(b, layout))
  claim after_turns(sightings, day, hour, layout[hour], run_day(a, layout)[hour], turns)
    == after_turns(sightings, day, hour, layout[hour], run_day(b, layout)[hour], turns)

  if turns <= 0 { return }
  turns_are_noted_alike(sightings, day, hour, layout, a, b, turns - 1)
  (first, second) = (run_day(a, layout)[hour], run_day(b, layout)[hour])
  if first.is_awake(turns - 1) {
    cat = Cat.all[turns - 1]
    sighting_is_true(a, layout, day, hour, cat)
    sighting_is_true(b, layout, day, hour, cat)
    prove first.scene_for(cat, layout[hour]) == second.scene_for(cat, layout[hour])
    prove sighting_of(cat, day, hour, layout[hour], first)
      == sighting_of(cat, day, hour, layout[hour], second)
  }
}

pub proof fn hours_are_noted_alike(
  sightings: [Sighting],
  day: DayNumber,
  layout: [Seats; hour_count],
  a: Tastes,
  b: Tastes,
  count: Int,
) {
  require went_alike(run_day(a, layout), run_day(b, layout))
  claim after_hours(sightings, day, layout, run_day(a, layout), count)
    == after_hours(sightings, day, layout, run_day(b, layout), count)

  if not (0 < count <= hour_count) { return }
  hours_are_noted_alike(sightings, day, layout, a, b, count - 1)
  before = after_hours(sightings, day, layout, run_day(a, layout), count - 1)
  turns_are_noted_alike(before, day, count - 1, layout, a, b, a.size)
}
