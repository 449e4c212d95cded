# Reviews
The owner has decided all eight questions below. The last three needed no change, the others led to
one, and NOTES.md has today's rules.

## 2027-01-09, at e11ce2c
No bug found.

Tried in the built program, on a terminal:
- Nine whole seasons, including cafés 0 and 9223372036854775807, each quit and resumed twice. Their
  540 random plans were forecast from random guesses, and then opened. Every cat's place, every ♥
  and ✗, the tries and the stars agreed with a separate model. So did the guest, hour, cats and
  places in about 3,800 answers to `w`.
- A season's file cut at every length, with bits flipped, replaced or deleted during play, reached
  through links, and shared by two runs. Also odd file names, signals, a closed terminal, a small
  one, and a reading and the ending of the longest saved season.

Tried in a test: days 1 to 5 of 1,500 cafés. No kind of wish came before its day, and 48 first days
needed no supplies, as NOTES.md says.

Not tried: a file that the player has no right to write, and a full disk.

### For the owner to decide
The first two follow NOTES.md, but could send a player the wrong way.

1. **"For the fish" can hide the real obstacle.** In café 1, on day 3, put cream on the Window at
   13:00 and a fish on the Balcony at 14:00. Seat Old Wang on the Bookcase at 14:00, and open. `w`
   says "at 14:00 Taro went to the Balcony, for the fish". But Taro loves laps more than fish, and
   kept off the Bookcase because his rival, Ah-Ma, was asleep next to it. Move the cream to the
   Tatami at 13:00, and Taro sits with Old Wang, though the fish is still there. A player could
   take the answer to mean that fish comes before laps. Should it say only "and ate the fish"?
2. **A forecast can blame a guess that makes no difference.** In the ticket's case 6, `w` says that
   Ah-Ma "would go to the Balcony, for the fish". Guess that she's shy as well, and it says "to the
   Balcony, as it's shy of guests", though she goes there either way. With random guesses, about
   one in five of the answers that named shyness or a rival had the same forecast without that
   guess. Should it name both reasons?
3. **A solved day says that every guest is pleased, even beside a ✗.** In café 1, solve day 1, clear
   the table and open again. Old Wang has a ✗, and the line says "You've pleased every guest". It
   doesn't count the wishes or mention `w`, though `w` works. Should such a try get the count?
4. **Ctrl-Z can hold up a save.** Open the café and press Ctrl-Z at once. The try isn't in the file
   for as long as the game is suspended, though NOTES.md says "within half a second". It was saved
   on `fg`, and on closing the terminal, so it would take a kill or a power cut to lose it. Should
   the game save before it suspends?

## 2027-01-09, at f1a961c
No bug found. This looked where the review above didn't, and its four questions are still open.

Tried in the built program, on a terminal:
- The notebook, readings and ending of twelve whole seasons, with random plans and guesses. Each was
  quit and resumed during four readings. About 8,000 rows of sightings, their marks and counts,
  1,400 "Possible" lists and every ending agreed with a separate model.
- Ten seasons saved by builds of e57aee1 and 81c231a, with the owner's plan winning each day. Each
  opened with the same day, tries, plan, guesses and sightings.
- A file or a folder that the player may not write, and a file that they may not read. A full disk,
  a failing one and a slow one, all by injected faults. Quitting, signals and a kill in the middle
  of a save, and six runs saving one file at once. No file was spoiled, and a save that kept failing
  was always reported.
- A paste, Alt and keypad keys, Chinese and broken text, keys typed behind `q`, odd arguments,
  NO_COLOR, a terminal of 1,000 by 300, and one that shrinks while a try is told.

Tried through a caller of the dealer: days 1 to 5 of 8,000 more cafés, days 4 and 5 of another
10,000, and days 6 to 12 of 1,500. No kind of wish came before its day. Apart from 259 first days,
only day 5 of café 8586 needed no supplies, which NOTES.md allows.

### For the owner to decide
1. **The help promises rivals that a café may not have.** Its first page says "One junior is shy of
   guests, and most won't settle next to some senior rival", under the café's own number. The first
   half holds in every café, but in café 18 no cat has a rival, as its ending shows. Of 19,500
   cafés, 94 had no cat with a rival, 862 had one and 4,102 had two. A player who reasons from
   "most" would guess wrong there. Should it say that a junior may have a rival?
2. **The forecast hides a new cat's arrival.** In café 1, solve day 3, turn the forecast on and press
   `n`. It stays on, so day 4 opens with "Wishes granted if your notebook's guesses are right", and
   not "Mochi has moved in". With no guesses, the only sign is an M in the loft. Should a new day
   turn the forecast off?
3. **A disk that fails slowly makes every key slow.** With each sync failing after 2 seconds, an
   arrow key took up to 4 seconds to show, and `q` took 6. The game also stood still, with no
   message, for the 13 seconds that a second run's stalled save held the file. Should it wait longer
   between failed saves, and give up on a busy file?
4. **The game can call a season unsaved when its file has all of it.** Resume from a read-only file,
   pick up a fish, wait a second and put it back. `q` says "This season isn't saved", and the game
   exits with 1. Nothing is lost. Should the warning go once the season matches its file again?
