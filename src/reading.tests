import ./cafe { Cell, Supply }
import ./day { Plan }
import ./game { Game }
import ./games { finish_day, loaded }
import ./golden
import ./notebook { Sighting }
import ./season { Seed, deal_tastes }

// Returns what's possible in each blank, in the order of the page.
fn possible(notebook: Notebook, cat: Cat) -> List<Text> {
  reading = Reading(notebook, cat)
  Blank.all.map(blank => reading.entries(blank).map(entry => entry.text()).join(", "))
}

const any_love = "sun, cushion, fish, cream, lap"
const any_haunt = "Window, Bookcase, Sofa, Tatami, Counter, Balcony"
const any_nap = "1 hour, 2 hours"

test "with nothing seen, only the rules limit a cat" {
  no_lap = "sun, cushion, fish, cream"
  expect possible(Notebook.new(), :ah_ma) == [no_lap, no_lap, no_lap, any_haunt, "-", "no", any_nap]
  expect possible(Notebook.new(), :oolong)
    == [any_love, any_love, any_love, any_haunt, "-, Ah-Ma", "no, yes", any_nap]

  // There are 54 lists of loves with a snack, and 24 of those have no lap.
  expect Reading(Notebook.new(), :ah_ma).tastes.size == 24 * 6 * 2
  expect Reading(Notebook.new(), :boba).tastes.size == (54 + 24) * 6 * 5 * 2
}

test "a missing love or haunt isn't ruled out, but a missing rival can be" {
  var game = Game(1)
  _ = game.open()
  reading = Reading(game.notebook, :oolong)
  expect Blank.all.filter(blank => reading.is_settled(blank)) == [:haunt, :rival]
  expect Blank.all.filter(blank => reading.rules_out(blank, blank.entry(Taste {}))) == [:rival]
  expect reading.rules_out(:haunt, :haunt(:sofa)) and not reading.rules_out(:haunt, :haunt(:window))
}

// A slow model of `possible`, from the rules for readings in README.md. It has a set of texts for
// each blank.
fn modeled(sightings: [Sighting], cat: Cat) -> List<Set<Text>> {
  var found = List.filled(7, Set<Text>())
  rivals: [Cat?; 5] = [none, :ah_ma, :oolong, :taro, :mochi]
  for n in 0..125 {
    (a, b, c) = (Lure.all[n / 25], Lure.all[n / 5 % 5], Lure.all[n % 5])
    if a == b or a == c or b == c or not [a, b, c].any(love => love is :fish | :cream) { continue }
    for is_shy in [false, true] {
      if [a, b, c].has(:lap) and (is_shy or cat == :ah_ma) { continue }
      if is_shy and cat == :ah_ma { continue }
      for haunt in Spot.all {
        for rival in rivals[..Int(cat) + 1] {
          for nap_hours in 1..=2 {
            taste = Taste { loves: [a, b, c], haunt, rival, is_shy, nap_hours }
            if sightings.any(seen => seen.cat == cat and not seen.fits(taste)) { continue }
            for i, blank in Blank.all { found[i].add(blank.text(taste)) }
          }
        }
      }
    }
  }

  found
}

fn expect_true_readings(game: Game) {
  for cat in Cat.all {
    (reading, model) = (Reading(game.notebook, cat), modeled(game.notebook.sightings, cat))
    expect reading.tastes.has(deal_tastes(game.seed)[Int(cat)])
    for i, blank in Blank.all {
      texts = reading.entries(blank).map(entry => entry.text())
      expect Set.of(texts) == model[i] and texts.size == model[i].size
      expect reading.is_settled(blank) == (model[i].size == 1)
    }
  }
}

type Step = open_with(Cell, Supply) | finish_day
type Steps = List<Step> where it.size <= 10

test "a reading agrees with the model, and keeps the real taste" (seed: Seed, steps: Steps) {
  set_time_limit(120s)
  var game = Game(seed)
  for step in steps {
    match step {
      :open_with(cell, supply) => {
        game.set_plan(Plan { supplies: Map.of_pairs([(cell, supply)]) }) catch _ {}
        _ = game.open()
      }
      :finish_day => finish_day(edit game)
    }
  }

  expect_true_readings(game)
}

test "a reading of a long season agrees with the model" {
  set_time_limit(120s)
  expect_true_readings(loaded(golden.forty_a_day))
}
