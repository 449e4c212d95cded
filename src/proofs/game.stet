// Why a season in play doesn't give its secrets away.
part of game

// Whether two games are the same to the player. They may have any tastes and any owner's plans.
pub spec fn Game.looks_like(self, other: Game) -> Bool {
  @seed == other.seed
    and @number == other.number
    and identical(@puzzle.day, other.puzzle.day)
    and identical(@plan, other.plan)
    and identical(@tried, other.tried)
    and @tries == other.tries
    and @had_help == other.had_help
    and @stars == other.stars
    and @paid_star_today == other.paid_star_today
    and @reading == other.reading
    and @notebook.sightings == other.notebook.sightings
    and @notebook.guesses == other.notebook.guesses
    and identical(@moves, other.moves)
    and @is_over == other.is_over
}

// The forecast depends only on the guesses, the day and the plan.
pub proof fn forecast_keeps_the_secret(a: Game, b: Game) {
  require a.looks_like(b)
  claim a.forecast() == b.forecast()
}

// Whether a plan is refused, and why, says nothing about the cats.
pub fn planning_keeps_the_secret(edit a: Game, edit b: Game, plan: Plan) -> ProofOnly<Bool>
    fails nothing {
  proved require a.looks_like(b)
  claim result

  var refusals: [Refusal?; 2] = [none, none]
  a.set_plan(plan) catch refusal { refusals[0] = refusal }
  b.set_plan(plan) catch refusal { refusals[1] = refusal }
  proof_only(refusals[0] == refusals[1] and a.looks_like(b))
}

// If the cats are seen to do the same, the notebook and the stars come out the same.
pub fn opening_keeps_the_secret(edit a: Game, edit b: Game) -> ProofOnly<Bool> fails nothing {
  proved require a.looks_like(b)
  claim result

  spec first = a
  (seen_in_a, seen_in_b) = (a.open().hours, b.open().hours)
  prove if went_alike(seen_in_a, seen_in_b) { a.notebook.sightings == b.notebook.sightings } by {
    hours_are_noted_alike(
      first.notebook.sightings,
      a.number,
      a.day().lay_out(a.plan),
      a.puzzle.tastes,
      b.puzzle.tastes,
      hour_count,
    )
  }

  prove if went_alike(seen_in_a, seen_in_b) {
    every request in a.day().requests {
      a.plan.grants(request, seen_in_a) == b.plan.grants(request, seen_in_b)
    }
  }

  proof_only(not went_alike(seen_in_a, seen_in_b) or a.looks_like(b))
}

// The order in which a plan was filled in makes no difference.
pub proof fn Game.wins_with_owners_plan(self, helped: Game) {
  require @plan == helped.plan, helped.has_owners_plan_for(self)
  claim @plan_wins()

  same_seats(@day().lay_out(@plan), @day().lay_out(helped.plan))
}

pub spec fn Game.has_owners_plan_for(self, other: Game) -> Bool {
  identical(@plan, other.puzzle.solution)
}

// A reading never rules out a cat's real taste, so whatever it calls settled is right.
pub proof fn reading_keeps_the_truth(game: Game, cat: Cat, blank: Blank) {
  claim Reading(game.notebook, cat).allows(blank, blank.entry(game.tastes[Int(cat)]))
  claim not Reading(game.notebook, cat).rules_out(blank, blank.entry(game.tastes[Int(cat)]))
  claim if Reading(game.notebook, cat).is_settled(blank) {
    every guess: Taste {
      blank.entry(Reading(game.notebook, cat).filled_in(guess))
        == blank.entry(game.tastes[Int(cat)])
    }
  }
}
