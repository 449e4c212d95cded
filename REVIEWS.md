# Reviews

## 2027-01-09, at e11ce2c
No bug found.

Tried in the built program, on a terminal:
- Nine whole seasons, including cafés 0 and 9223372036854775807, each quit and resumed twice. Their
  540 random plans were forecast from random guesses, and then opened. Every cat's place, every ♥
  and ✗, the tries and the stars agreed with a separate model. So did the guest, hour, cats and
  places in about 3,800 answers to `w`.
- A season's file cut at every length, with bits flipped, replaced or deleted during play, reached
  through links, and shared by two runs. Also odd file names, signals, a closed terminal, a small
  one, and a reading and the ending of the longest saved season.

Tried in a test: days 1 to 5 of 1,500 cafés. No kind of wish came before its day, and 48 first days
needed no supplies, as NOTES.md says.

Not tried: a file that the player has no right to write, and a full disk.

### For the owner to decide
The first two follow NOTES.md, but could send a player the wrong way.

1. **"For the fish" can hide the real obstacle.** In café 1, on day 3, put cream on the Window at
   13:00 and a fish on the Balcony at 14:00. Seat Old Wang on the Bookcase at 14:00, and open. `w`
   says "at 14:00 Taro went to the Balcony, for the fish". But Taro loves laps more than fish, and
   kept off the Bookcase because his rival, Ah-Ma, was asleep next to it. Move the cream to the
   Tatami at 13:00, and Taro sits with Old Wang, though the fish is still there. A player could
   take the answer to mean that fish comes before laps. Should it say only "and ate the fish"?
2. **A forecast can blame a guess that makes no difference.** In the ticket's case 6, `w` says that
   Ah-Ma "would go to the Balcony, for the fish". Guess that she's shy as well, and it says "to the
   Balcony, as it's shy of guests", though she goes there either way. With random guesses, about
   one in five of the answers that named shyness or a rival had the same forecast without that
   guess. Should it name both reasons?
3. **A solved day says that every guest is pleased, even beside a ✗.** In café 1, solve day 1, clear
   the table and open again. Old Wang has a ✗, and the line says "You've pleased every guest". It
   doesn't count the wishes or mention `w`, though `w` works. Should such a try get the count?
4. **Ctrl-Z can hold up a save.** Open the café and press Ctrl-Z at once. The try isn't in the file
   for as long as the game is suspended, though NOTES.md says "within half a second". It was saved
   on `fg`, and on closing the terminal, so it would take a kill or a power cut to lose it. Should
   the game save before it suspends?
