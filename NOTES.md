# Notes

## Open questions
None.

## Rules that must always hold
1. Every cat is in exactly one place each hour, and no two cats share a spot.
2. A cat can always retreat to the loft, so it's never forced into a spot that it doesn't want.
3. Seniors choose first: no cat loses a spot that it prefers to a junior who's awake.
4. The cats' tastes stay the same from day to day, and nothing is left to chance once the café opens.
5. Every day's requests can be met with the supplies provided, by a plan that a player can key in.
6. The notebook never lies: it has every choice that was seen and nothing else, and the cats' real
   tastes explain all of it.
7. Every number that the game shows is the true one, in full, however many tries have been made.
   No count is rounded or capped, and tries aren't limited.
8. A season that an earlier version saved opens with the same tries, stars and notebook, even where
   it counted repeats. One from before there were readings opens with none.
9. The cats' tastes are a secret until the season is over. The forecast, the notebook and the screens
   follow from what the player has seen, guessed and planned, and from nothing else.
10. The cats find in each cell just what the player put there.
11. Until a day is solved, each new plan that the player opens with costs exactly one try, and a plan
    that has been tried that day costs none.
12. A start that fails makes no file and changes none.
13. A reading shows exactly what the sightings leave possible. It never rules out a cat's real taste,
    and gives away nothing that the player couldn't have worked out.
14. Each reading is charged to one day at most, and no star that has been earned is taken back.
15. What `w` says is true of the try or forecast that's showing, and it explains exactly the guests
    who have a ✗.
16. Asking why is free, and changes no plan, try, star or guess.
17. When a cat in a forecast passes a spot over, `w` names everything in the guesses that keeps it
    from that spot, and nothing that doesn't.
18. The game never says that every guest is pleased while a ✗ is showing.
19. A game that's suspended with Ctrl-Z has every move in its file, unless saving failed.
20. About a try, `w` says only what could be seen. It never says what a cat likes or dislikes, or
    why it chose as it did.

## Other rules that a player would notice
- A cell holds one supply and one guest. A supply lasts for its own hour, and every try starts with
  the whole stock.
- A guest stays in one spot for the whole visit. The café can open with guests or supplies left out,
  and a guest who's left out goes without.
- Each cat loves at least one snack. Ah-Ma is never shy, has no rival and doesn't love laps, and the
  shy cat doesn't love laps either.
- A sleeping cat keeps its seat, even from a senior.
- Three cats live there at first. Mochi moves in on day 4 and Boba on day 7.
- A season ends after twelve days, when the cats' real tastes are shown.
- The first six days each allow one new kind of wish. Days 10 to 12 have no spare supplies.
- A day is dealt so that it's very likely to need its supplies, but that isn't guaranteed. The first
  day needs none in about 3 cafés in 100.
- A day may be played again, as often as the player likes.
- Two plans are the same when every cell has the same supply and the same guest. A repeat is told as
  usual, and leaves the tries, the stars and the notebook as they were.
- The line under the table says that a plan was tried before, even once the day is solved. It shows
  during the telling, and afterward unless the plan is changed or the forecast is on.
- A day's plans are remembered in its file, and each new day starts with none.
- Once a day is solved, more tries are free, and still add to the notebook.
- While a try that disappointed someone shows on a solved day, the line under the guests has the
  day's stars, counts the wishes granted, and mentions `w` and `n`.
- The notebook skips a choice that it already has, and a nap's length if the meal was at 15:00 or
  later.
- A sheet of the notebook holds twelve sightings. Counts that don't fit on one line go on to the
  next, each beside its name.
- Any key but `y` declines the offer of a reading, and does nothing else. That includes Shift-Tab
  and other keys with Shift or Ctrl, though Ctrl-C still quits.
- The offer of a reading, and what `o` or `s` has to say, take the place of the notebook's keys until
  the next key.
- A reading lists a blank's possible entries in the order that the arrows go through them, and calls
  having no rival "none". If the counts need three lines, that list covers what the blank means.
- `s` writes over a wrong guess in a settled blank, and turns back to the first sheet.
- The line under the table says that a star is owed until the day that pays is solved. It then says
  that the reading cost a star, but only if the day earned less for it. Neither shows during the
  telling.
- The ending's second number counts the blanks that are wrong but still possible. It leaves out the
  right ones, and any love or haunt that's unfilled.
- The forecast stays on into a new day.
- Any key but `w` takes its answer away, even one with Shift or Ctrl. At a y/n question, `w` only
  means no.
- When a cat passes a spot over in a try, `w` goes by what that hour showed, and never by the real
  tastes (rule 9). It says that the cat "ate the fish" only if it did, the place had nothing else,
  and the guest's spot had no fish, and likewise for cream. Otherwise it says what the place had,
  unless that's the loft.
- In a forecast, `w` gives its reasons in this order: how the cat ranks the two places, its rival,
  and its shyness. The love that it names is the dearest that tells the two spots apart.
- The table's heading leaves out the game's name if the number of tries needs the room.
- While the terminal is too small, the game is paused and its keys do nothing. Ctrl-C still quits.
- The game saves only when it's given a FILE.
- A new FILE is made as play begins. One that can't be written is reported first, even if there's
  no terminal.
- FILE has to be an ordinary file, or a link to one. A folder, a pipe or a device is refused at
  once, with one line on standard error and exit 1. One that takes its place during play makes
  saving fail.
- A season's file is written within half a second of a change. A resumed game doesn't show its last
  try in the table, though the notebook has it.
- Ctrl-Z saves and then suspends, on every screen. If the save fails it suspends anyway, and the
  failure shows after `fg`. A stop signal from another program doesn't wait for a save.
- `q` saves the season and quits. It asks first only if there's no file, or the save fails. At the
  ending it never asks.
- While saving fails, every screen says why on the line above its keys, and play goes on. An answer
  to `w` may need that line, so while one shows, the failure takes the place of the keys.
- A slow disk may slow the keys. A failed save is reported even if the move has been undone since.
- A file that's deleted or moved during play is written again.
- The game never overwrites a file that isn't a season, or one that another run has changed. It
  says so as soon as that happens, even if no move was made. It refuses a `--seed` that isn't the
  file's.
- A saved season is replayed from its seed, so a seed has to keep giving the same cats and days.
- A hand-made file with moves after the season's end loads, and shows the same ending.
