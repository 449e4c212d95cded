# Notes

## Open questions
None.

## Rules that must always hold
1. Every cat is in exactly one place each hour, and no two cats share a spot. A cat can always
   retreat to the loft, and never loses a spot that it prefers to a junior who's awake.
2. Nothing is left to chance once the café opens. The cats' tastes stay the same from day to day,
   and they find in each cell just what the player put there.
3. Every day's requests can be met with the supplies provided, by a plan that a player can key in.
4. Until the season is over, the game tells only what follows from what the player has seen, guessed
   and planned. A reading shows exactly what the sightings leave possible. `w` explains exactly the
   guests who have a ✗: for a try by what could be seen, and never by what a cat likes or why it
   chose, and for a forecast by all the guesses that are in the cat's way, and no others.
5. What the game shows is true. The notebook has every choice that was seen and nothing else, so the
   real tastes explain all of it. No number is rounded, capped or cut short, and tries aren't
   limited. The game never says that every guest is pleased while a ✗ is showing.
6. Until a day is solved, each new plan costs exactly one try, and a repeat costs none. Asking why
   changes no plan, try, star or guess. A reading is charged to one day at most, and no star is
   taken back.
7. A season that any earlier version saved opens with the same tries, stars and notebook, even where
   it counted repeats. It's replayed from its seed, so a seed has to keep giving the same cats and
   days.
8. The game never overwrites a file that isn't a season, or one that another run has changed, and a
   start that fails makes no file and changes none. A game that's suspended with Ctrl-Z has every
   move in its file, unless saving failed.

## Other rules that a player would notice
**Days**
- A cell holds one supply and one guest. A supply lasts for its own hour, and every try starts with
  the whole stock.
- A guest stays in one spot for the whole visit. The café can open with guests or supplies left out,
  and a guest who's left out goes without.
- Three cats live there at first. Mochi moves in on day 4 and Boba on day 7.
- The first six days each allow one new kind of wish. Days 10 to 12 have no spare supplies.
- A day is very likely to need its supplies, but the first needs none in about 3 cafés in 100.
- Two plans are the same when every cell has the same supply and the same guest. A repeat is told as
  usual. Each new day starts with no plan tried.
- Once a day is solved, more tries are free, and still add to the notebook.

**The table**
- The notice of a repeat shows during the telling, even on a solved day, and afterward unless the
  plan is changed or the forecast is on.
- The notice that a star is owed shows until the day that pays is solved. Another then says that the
  reading cost a star, but only if the day earned less for it. Neither shows during the telling.
- If a try disappoints on a solved day, the line under the guests has the day's stars, counts the
  wishes granted, and mentions `w` and `n`.
- The heading leaves out the game's name if the number of tries needs the room.
- While the terminal is too small, the game is paused and its keys do nothing. Ctrl-C still quits.

**Questions, warnings and answers**
- The next key takes one away. At a question, any key but `y` means no, and does nothing else,
  though Ctrl-C still quits. In the notebook, they take the place of the keys.
- At the table, a key with Shift or Ctrl, such as Shift-Down or Ctrl-A, takes away only an answer to
  `w`. It leaves a question or a warning standing.
- `w` says that a cat "ate the fish" only if it did, the place had nothing else, and the guest's
  spot had no fish, and likewise for cream. Otherwise it says what the place had.
- The love that `w` names in a forecast is the dearest that tells the two spots apart.

**The notebook**
- It skips a choice that it already has, and a nap's length if the meal was at 15:00 or later.
- A sheet holds twelve sightings. Counts that don't fit on one line go on to the next, each beside
  its name.
- A reading lists a blank's possible entries in the order that the arrows go through them, and calls
  having no rival "none". If the counts need three lines, that list covers what the blank means.
- `s` writes over a wrong guess in a settled blank, and turns back to the first sheet.
- The ending's second number counts the blanks that are wrong but still possible.

**Saving**
- A new FILE is made as play begins. It's written within half a second of a change, or of being
  deleted or moved. `q` and Ctrl-Z save first, but a stop signal from another program doesn't wait.
- The game won't start with a FILE that it can't make, even if there's no terminal either, or with a
  `--seed` that isn't the file's. A folder, a pipe or a device is refused at once, with one line on
  standard error and exit 1, though a link to an ordinary file will do.
- While saving fails, play goes on, and every screen says why on the line above its keys. While an
  answer to `w` shows, the failure takes the place of the keys. Ctrl-Z suspends anyway.
- Saving fails, even if no move was made, as soon as another program changes FILE or puts something
  that isn't an ordinary file in its place.
- `q` asks first only if there's no file or the save fails, and never at the ending.
- A resumed game remembers the day's plans, but doesn't show its last try in the table. A hand-made
  file with moves after the season's end loads, and shows the same ending.
