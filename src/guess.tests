// Returns what the blank says after each turn, until it's back where it began.
fn choices(blank: Blank, cat: Cat, step: Int) -> Text {
  var guess = Taste {}, texts = List<Text>()
  loop {
    guess = blank.turned(cat, guess, step)
    texts.push(blank.text(guess))
    if guess == Taste {} { return texts.join(", ") }
  }
}

test choices {
  :first_love, :taro, 1  => "sun, cushion, fish, cream, lap, -"
  :third_love, :taro, -1 => "lap, cream, fish, cushion, sun, -"
  :haunt, :taro, 1       => "Window, Bookcase, Sofa, Tatami, Counter, Balcony, -"
  :rival, :taro, 1       => "Ah-Ma, Oolong, -"
  :rival, :ah_ma, 1      => "-"
  :shyness, :taro, -1    => "yes, no"
  :nap, :taro, -1        => "2 hours, 1 hour"
}
