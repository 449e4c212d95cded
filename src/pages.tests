// How many of the four juniors a clause is about, by its first word.
table promised(word: Str) -> (Int, Int)? {
  "one"           => (1, 1)
  "some"          => (1, 4)
  "most"          => (3, 4)
  "each" or "all" => (4, 4)
  "any"           => (0, 4)
  else            => none
}

test "every café has as many shy cats and rivals as the rules promise" {
  rules = welcome.join(" ").lower_ascii().replace(", and ", ". ")
  topic = each("shy", "rival")
  clauses = rules.split_text(". ").filter(clause => clause.contains(topic))
  expect not clauses.is_empty()

  for clause in clauses {
    (fewest, most) = promised(clause.cut(' ').0) else panic("how many cats is this about? {clause}")
    for seed in 0..1000 {
      count = season.deal_tastes(seed).count(taste => {
        if topic == "shy" { taste.is_shy } else { taste.rival is not none }
      })

      expect fewest <= count <= most
    }
  }
}
