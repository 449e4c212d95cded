// A season in play. The cats' tastes and each day's solution are private to this module, so the
// screen can't give them away.
import ./award { award_for, promised_stars }
import ./cafe { Cat, cat_count, hour_count }
import ./day { Day, Plan, Refusal, run_day, same_seats }
import ./dealer { deal_day }
import ./guess { Blank }
import ./notebook { Notebook, after_hours, day_is_told, hours_are_noted_alike, went_alike }
import ./outcome { Outcome }
import ./puzzle { Puzzle }
import ./reading { Reading, is_possible }
import ./season { DayNumber, Seed, day_count, deal_tastes, level_of }
import ./seating { Seating, Tastes }
import ./taste { Taste }

part proofs/game

// What the player has done that can't be taken back.
pub type Move = open(Plan) | ask_owner | next_day | take_reading

// What a reading costs.
pub type Price = star_off(DayNumber) | free

pub type Game {
  pub readonly seed: Seed,
  tastes: Tastes,
  pub readonly number: DayNumber = 1,
  puzzle: Puzzle,
  pub readonly plan: Plan = Plan {},
  // The plans that the café has opened with today.
  pub readonly tried: List<Plan> = [],
  pub readonly tries: Size = 0,
  pub readonly had_help: Bool = false,
  // The stars for each day that has been solved.
  pub readonly stars: List<Int> = [],
  // Whether today was solved for a star less than it would have been without a reading.
  pub readonly paid_star_today: Bool = false,
  // The price of the reading that's on, if one is.
  pub readonly reading: Price? = none,
  pub readonly notebook: Notebook,
  pub readonly moves: List<Move> = [],
  pub readonly is_over: Bool = false,
}
  // The cats' tastes never change, and each day is played by them.
  claim every method { @tastes == old @tastes }
  claim @tastes.size == cat_count
  claim every cat: Cat { @tastes[Int(cat)].suits(cat) }
  claim every i, taste in @puzzle.tastes { taste == @tastes[i] }
  // Each day has its own cats and all its guests.
  claim @puzzle.tastes.size == level_of(@number).cats
  claim @puzzle.day.requests.size == level_of(@number).guests
  // The plan in the table is always one that can be carried out.
  claim @puzzle.day.allows(@plan)
  // The real tastes explain everything in the notebook.
  claim every sighting in @notebook.sightings { sighting.fits(@tastes[Int(sighting.cat)]) }
  // Only opening the café writes in it, and nothing is rubbed out.
  claim every pub method except [open, replay_saved_try] {
    @notebook.sightings == old @notebook.sightings
  }
  claim every method { (old @notebook.sightings).is_prefix_of(@notebook.sightings) }
  // Only the player writes guesses.
  claim every method except [set_guess] { @notebook.guesses == old @notebook.guesses }
  claim @tries <= @moves.size
  // A plan that has been tried has nothing more to give. It's in the notebook, and if it wins, the
  // day is solved.
  claim every plan in @tried { @puzzle.day.allows(plan) }
  claim every plan in @tried {
    @notebook.tells_all_of(
      @puzzle.day.lay_out(plan),
      run_day(@puzzle.tastes, @puzzle.day.lay_out(plan)),
    )
  }
  claim @stars.size == @number or every plan in @tried {
    any request in @puzzle.day.requests {
      not plan.grants(request, run_day(@puzzle.tastes, @puzzle.day.lay_out(plan)))
    }
  }
  // Only opening the café adds to those plans, and only a new day forgets them.
  claim every pub method except [open, replay_saved_try] {
    if @number == old @number { identical(@tried, old @tried) } else { @tried == [] }
  }
  // No day is skipped or scored twice, and the season only ends once they're all solved.
  claim @number - 1 <= @stars.size <= @number and (@stars.size == day_count or not @is_over)
  claim every earned in @stars { 0 <= earned <= 3 }
  // Stars are only earned by opening the café, and are never taken back.
  claim every pub method except [open, replay_saved_try] { @stars == old @stars }
  claim every method { (old @stars).is_prefix_of(@stars) and @number >= old @number }
  // A reading's day is never past, and no other day can be solved before it. One is only free at
  // the end.
  claim if @reading is some(:star_off(day)) { @number <= day <= @stars.size + 1 }
  claim if @reading is some(:free) { @stars.size == day_count }
  // It starts only when it's taken, and lasts until its day is left.
  claim every method except [take_reading] {
    @reading
      == if @number > old @number and old @reading == :star_off(old @number) {
        none
      } else {
        old @reading
      }
  }
  // The next day to be solved settles the debt, so no other day pays for the same reading.
  claim every method except [take_reading] {
    @owes_star() == ((old self).owes_star() and @stars.size == old @stars.size)
  }
  // Whether a day paid a star is decided as it's solved, and stands until the next day.
  claim @is_solved() or not @paid_star_today
  claim every method {
    @paid_star_today
      == if @stars.size > old @stars.size {
        @stars[@number - 1] < promised_stars(@tries, @had_help, owes_star: false)
      } else {
        old @paid_star_today and @number == old @number
      }
  }
  // Until the next day, the puzzle stays the same, and no try and no help is forgotten.
  claim every method {
    if @number == old @number {
      identical(@puzzle, old @puzzle) and @tries >= old @tries and (@had_help or not old @had_help)
    }
  }

pub fn Game.new(seed: Seed) -> Game {
  claim never panics
  claim result.number == 1 and result.tries == 0 and not result.had_help and result.stars == []
  claim result.tried == [] and result.reading is none

  // The player starts with no hint.
  claim result.plan == Plan {} and result.notebook.sightings == []
  claim every guess in result.notebook.guesses { guess == Taste {} }

  tastes = deal_tastes(seed)
  Game { seed, puzzle: puzzle_for(seed, 1, tastes), tastes, notebook: Notebook.new() }
}

fn puzzle_for(seed: Seed, number: DayNumber, tastes: Tastes) -> Puzzle {
  deal_day(seed, number, copy tastes[..level_of(number).cats])
}

pub fn Game.day(self) -> read Day { @puzzle.day }

// The cats that have moved in.
pub fn Game.cats(self) -> [Cat] { Cat.all[..level_of(@number).cats] }

pub fn Game.is_solved(self) -> Bool { @stars.size == @number }

// Whether a reading's day has yet to be solved.
pub fn Game.owes_star(self) -> Bool { @reading is some(:star_off(day)) and @stars.size < day }

// Whether nothing but the plan has changed.
pub spec fn Game.only_replans(self, before: Game) -> Bool {
  identical(self, Game { ..before, plan: @plan })
}

// Fails with a Refusal, and keeps the old plan, if the new one can't be carried out.
pub fn Game.set_plan(edit self, take plan: Plan) {
  claim if succeeds {
    identical(self, Game { ..old self, plan: old plan })
  } else {
    identical(self, old self)
  }

  claim succeeds == @day().allows(old plan)

  if @puzzle.day.refusal(plan) is some(refusal) { fail refusal }
  @plan = plan
}

pub fn Game.set_guess(edit self, cat: Cat, guess: Taste) {
  // Guessing costs nothing.
  claim identical(self, Game { ..old self, notebook: @notebook })
  claim every other: Cat {
    @notebook.guesses[Int(other)]
      == if other == cat { guess } else { old @notebook.guesses[Int(other)] }
  }

  @notebook.guesses[Int(cat)] = guess
}

// Returns how the plan would go if the player's guesses were right.
pub fn Game.forecast(self) -> Outcome {
  claim result.hours
    == run_day(copy @notebook.guesses[..level_of(@number).cats], @day().lay_out(@plan))

  Outcome(@day(), @plan, copy @notebook.guesses[..@cats().size])
}

// Runs the plan with the real cats. A repeat shows nothing new, so it isn't a move.
pub fn Game.open(edit self) -> Outcome {
  // What the player watches is what the real cats do with the player's plan.
  claim result.hours == @real_hours()

  // A plan that has been tried today costs nothing, in whatever order it was filled in.
  claim result.was_repeat == any earlier in old @tried { @day().looks_the_same(earlier, @plan) }
  claim if result.was_repeat { identical(self, old self) } else { @has_counted_try(old self) }

  // Skipping a repeat loses nothing: neither a win, nor a choice that a cat made.
  claim @is_solved() == ((old self).is_solved() or @plan_wins())
  claim @notebook.tells_all_of(@day().lay_out(@plan), result.hours)

  prove every earlier in @tried { (earlier == @plan) == @day().looks_the_same(earlier, @plan) } by {
    @day().equal_plans_look_the_same(earlier, @plan)
  }

  prove every earlier in @tried {
    if earlier == @plan { @day().lay_out(earlier) == @day().lay_out(@plan) }
  } by {
    same_seats(@day().lay_out(earlier), @day().lay_out(@plan))
  }

  outcome = Outcome(@day(), @plan, @puzzle.tastes, was_repeat: @tried.has(@plan))
  if not outcome.was_repeat { @count_try(outcome) }
  outcome
}

// This is public only so that a saved season can be replayed. It counts the plan even if it's a
// repeat, since earlier releases did, and their files have to keep their tries and stars.
pub fn Game.replay_saved_try(edit self) {
  claim @has_counted_try(old self)

  @count_try(Outcome(@day(), @plan, @puzzle.tastes))
}

fn Game.count_try(edit self, outcome: Outcome) {
  proved require identical(outcome.plan, @plan), outcome.layout == @day().lay_out(@plan)
  proved require outcome.hours == @real_hours()
  claim never panics
  claim @has_counted_try(old self)

  prove @day().has_time_for(@plan) and outcome.hours.size == hour_count
  @moves.push(:open(@plan))
  @notebook.record_day(@number, outcome.layout, outcome.hours)
  proof day_is_told(old @notebook, @notebook, @tastes, @puzzle.tastes, @number, outcome.layout)
  @score_try(is_win: outcome.pleases_all(@day().requests))
  @tried.push(@plan)
}

// The player can go on experimenting once the day is solved, and that doesn't change its stars.
fn Game.score_try(edit self, is_win: Bool) {
  proved require @tries < @moves.size

  if @is_solved() { return }
  @tries += 1
  if not is_win { return }

  award = award_for(@tries, @had_help, @owes_star())
  @stars.push(award.stars)
  @paid_star_today = award.paid_for_reading
}

// Where the real cats would be at each hour, with the plan that's in the table.
spec fn Game.real_hours(self) -> [Seating] { run_day(@puzzle.tastes, @day().lay_out(@plan)) }

pub spec fn Game.plan_wins(self) -> Bool {
  every request in @day().requests { @plan.grants(request, @real_hours()) }
}

// Whether the game is `before` with one more try, of the plan that's in the table.
spec fn Game.has_counted_try(self, before: Game) -> Bool {
  identical(@moves, before.moves + [:open(@plan)])
    and identical(@tried, before.tried + [@plan])
    and @has_noted_try(before)
    and @has_scored_try(before)
    and identical(self, Game {
      ..before,
      tried: @tried,
      tries: @tries,
      stars: @stars,
      paid_star_today: @paid_star_today,
      notebook: @notebook,
      moves: @moves,
    })
}

// Each new line of the notebook has today's number, and is true of the hour that it names. Every
// choice that a cat made is there, from today or from an earlier time that it made it.
spec fn Game.has_noted_try(self, before: Game) -> Bool {
  (known, layout, hours) = (before.notebook.sightings, @day().lay_out(@plan), @real_hours())
  known.is_prefix_of(@notebook.sightings)
    and every seen in @notebook.sightings[known.size..] {
      seen.day == @number and seen.is_true_of(layout, hours)
    }
    and @notebook.tells_all_of(layout, hours)
    and @notebook.sightings == after_hours(known, @number, layout, hours, hour_count)
    and @notebook.guesses == before.notebook.guesses
}

// Each try counts until the day is solved, which is when every guest gets their wish.
spec fn Game.has_scored_try(self, before: Game) -> Bool {
  if before.is_solved() { return @tries == before.tries and @stars == before.stars }
  @tries == before.tries + 1
    and if @plan_wins() {
      @stars == before.stars + [promised_stars(@tries, @had_help, before.owes_star())]
    } else {
      @stars == before.stars
    }
}

// Replaces the plan with one that works.
pub fn Game.ask_owner(edit self) {
  claim @puzzle.day.is_solved_by(@plan, @puzzle.tastes)
  claim identical(@plan, @puzzle.solution)
  claim @had_help and @number == old @number and @tries == old @tries

  @moves.push(:ask_owner)
  @plan = @puzzle.solution
  @had_help = true
}

// Returns what a reading would cost now. The next day to be solved pays, if there is one.
pub fn Game.reading_price(self) -> Price {
  claim match result {
    :star_off(day) => day == if @is_solved() { @number + 1 } else { @number }
    :free => @is_solved() and @number == day_count
  }

  if @stars.size < day_count { :star_off(@stars.size + 1) } else { :free }
}

// Returns what's possible for a cat, but only while a reading lasts.
pub fn Game.reading_of(self, cat: Cat) -> Reading? {
  claim (result is none) == (@reading is none)
  claim if result is some(shown) {
    every taste: Taste {
      shown.tastes.has(taste) == is_possible(@notebook, cat, taste)
    }
  }

  if @reading is none { none } else { Reading(@notebook, cat) }
}

// Starts a reading, unless one is on already.
pub fn Game.take_reading(edit self) {
  // It isn't a try, and changes no star and no guess.
  claim identical(self, Game { ..old self, reading: @reading, moves: @moves })
  claim if old @reading is not none {
    identical(self, old self)
  } else {
    @reading == (old self).reading_price() and @owes_star() == (@stars.size < day_count)
  }

  if @reading is not none { return }
  @moves.push(:take_reading)
  @reading = @reading_price()
}

pub type NotSolved {}

pub fn Game.next_day(edit self) {
  claim never panics
  claim succeeds == (old self).is_solved()
  claim if fails { identical(self, old self) }
  claim if succeeds and old @number == day_count { @is_over }

  // A new day starts afresh.
  claim if succeeds and old @number < day_count {
    @number == old @number + 1 and @tries == 0 and not @had_help and @plan == Plan {}
  }

  if not @is_solved() { fail NotSolved {} }
  @moves.push(:next_day)
  if @number == day_count {
    @is_over = true
    return
  }

  if @reading == :star_off(@number) { @reading = none }
  @number += 1
  @puzzle = puzzle_for(@seed, @number, @tastes)
  (@plan, @tried, @tries, @had_help, @paid_star_today) = (Plan {}, [], 0, false, false)
}

// The cats keep their secrets until the season is over.
pub fn Game.revealed_tastes(self) -> Tastes? {
  claim (result is not none) == @is_over
  claim if result is some(revealed) { revealed == @tastes }

  if @is_over { @tastes } else { none }
}
