// Why a reading misses no taste.
part of reading

// Returns where a taste with three loves and a haunt is in `filled_tastes`.
spec fn number_of(taste: Taste) -> Int {
  [some(first), some(second), some(third)] = taste.loves else return 0
  haunt = taste.haunt else return 0
  rival = if taste.rival is some(cat) { Int(cat) } else { 5 }
  habits = (if taste.is_shy { 1 } else { 0 }) + 2 * (taste.nap_hours - 1)
  Int(first) + 5 * (Int(second) + 5 * (Int(third) + 5 * (Int(haunt) + 6 * (rival + 6 * habits))))
}

proof fn numbering_is_undone(taste: Taste) {
  require not taste.loves.has(none), taste.haunt is not none
  claim numbered(number_of(taste)) == taste
}
