// The stars that a day earns when it's solved.

pub const most_stars = 3

// `paid_for_reading` is whether the day would have earned a star more, but for a reading.
pub data Award { stars: Int, paid_for_reading: Bool }

// As the help screen puts it.
pub spec fn promised_stars(tries: Int, had_help: Bool, owes_star: Bool) -> Int {
  if had_help { return 0 }
  if owes_star {
    return if tries <= 2 { 2 } else { 1 }
  }

  if tries <= 2 { 3 } else if tries <= 4 { 2 } else { 1 }
}

pub fn award_for(tries: Size, had_help: Bool, owes_star: Bool) -> Award {
  claim result.stars == promised_stars(tries, had_help, owes_star)
  claim result.paid_for_reading
    == (result.stars < promised_stars(tries, had_help, owes_star: false))

  earned = stars_for(tries, had_help)

  // A reading never takes a day's last star.
  paid_for_reading = owes_star and earned > 1
  Award { stars: if paid_for_reading { earned - 1 } else { earned }, paid_for_reading }
}

// Two tries cost nothing, since the first is partly an experiment.
table stars_for(tries: Size, had_help: Bool) -> Int {
  _     | true => 0
  0..=2 | _    => most_stars
  3..=4 | _    => 2
  _     | _    => 1
}
