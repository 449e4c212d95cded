test "the cats are as the help screen describes them" (seed: Seed) {
  tastes = deal_tastes(seed)
  expect tastes.count(taste => taste.is_shy) == 1
  for rank, taste in tastes {
    expect Lure.all.count(lure => taste.loves.has(lure)) == 3 and taste.haunt is not none
    expect taste.loves.has(:fish) or taste.loves.has(:cream)
    expect not ((taste.is_shy or rank == 0) and taste.loves.has(:lap))
    if taste.rival is some(rival) { expect Int(rival) < rank }
  }
}

test "no cat moves out, and all have moved in by the end" {
  expect levels.map(level => level.cats).is_sorted() and level_of(day_count).cats == cat_count
}

expect newcomer(4) == :mochi and newcomer(7) == :boba and newcomer(each(1, 5, 12)) is none
