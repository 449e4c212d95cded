# Where the Cats Settle

This is a puzzle game for the terminal, set in a cat café in Taipei. Each guest has a wish, such as
an hour with a certain cat, but the cats go wherever they please. You seat the guests and set out
heated cushions and snacks, and then open the café and watch where the cats settle. Their tastes are
hidden, so you have to work them out from what you see. A season has twelve days, and ends by
showing how well you knew your cats.

## A first day

The game needs a UTF-8 terminal of at least 80 by 24. Build it, and start café no. 1:

    stet build
    tmp/main --seed 1

1. Press Space three times, to pass the three pages of help.
2. Type `jjhh` to move to the Sofa at 15:00.
3. Type `1f` to seat Old Wang there, and put down a fish.
4. Press Enter to open the café, and Enter again to skip to closing time.

Ah-Ma comes for the fish, and the day is won:

```text
 Where the Cats Settle   Day 1 of 12 · Clear skies · 1 try                ★ 3
              11:00      12:00      13:00      14:00      15:00      16:00
  Window   │☼         │          │          │          │          │          │
           │^.^ Ah-Ma │          │^.^ Oolong│^.^ Oolong│          │          │
  Bookcase │          │☼         │          │          │     1    │     1    │
           │          │^.^ Ah-Ma │          │          │          │          │
  Sofa     │          │          │☼         │          ┏ ><> Wang♥┓     1    │
           │^.^ Taro  │          │^.^ Ah-Ma │          ┗^o^ Ah-Ma ┛-.- Ah-Ma │
  Tatami   │          │          │          │☼         │          │          │
           │          │          │          │^.^ Ah-Ma │          │          │
  Counter  │          │          │          │          │☼         │          │
           │          │          │          │          │^.^ Oolong│          │
  Balcony  │          │          │          │          │          │☼         │
           │          │          │          │          │          │^.^ Oolong│
  Loft     │  O       │  O T     │    T     │    T     │    T     │    T     │

 c ≈≈≈ cushion ×1   f ><> fish ×0   m \_/ cream ×1
 1 Old Wang   wants Ah-Ma's company             Bookcase/Sofa    15:00-17:00  ♥



 ★★★ You've pleased every guest. Press n to close for the night.
 15:00  Ah-Ma pads over to the sofa, and tucks in.
 c f m supply  1-4 guest  Enter open  b notebook  Tab forecast  ? help  q quit
```

Press `n` for day 2, or `q` and then `y` to quit. Without `--seed`, you get a random café. The game
saves only if you name a file, as in `tmp/main season.cats`, and it carries on from that file the
next time.

## How to play

The table has a row for each spot, and a column for each hour. Every hour, the cats choose their
spots in order of seniority, so one moved cushion can unseat them all.

- Each cat loves three of these, in its own order: sun, cushion, fish, cream and a guest's lap. It
  ranks the free spots by those loves, then by its haunt, and then by which is higher in the table.
- A shy cat won't settle by a guest, and a cat with a rival won't settle next to it.
- If no spot is left that has one of its loves or is its haunt, the cat goes to the loft.
- A cat eats a snack that it loves, and then sleeps there for an hour or two. Nobody can move it.

The day is solved when one plan grants every wish. That earns three stars within two tries, two
within four, and otherwise one. Only a new plan counts as a try, so opening with one that you've
already tried that day is free.

Every choice that a cat makes goes into your notebook. Write your guesses there, and it marks what
they can't explain. The forecast shows how your plan would go if those guesses were right.

| Key | What it does |
|-|-|
| Arrows, or `h` `j` `k` `l` | Move around the table |
| `c` `f` `m` | Put down or pick up a cushion, a fish or some cream |
| `1` to `4` | Seat a guest, in a cell that shows their number |
| `x`, `X` | Clear the cell, or the whole table |
| Enter | Open the café |
| `w` | Ask why a guest went without, and again for the next one |
| `b` | Read the notebook, and write down guesses |
| Tab | Forecast the plan from your guesses |
| `o` | Ask the owner for a plan that works, for no stars |
| `n` | Go on to the next day, once every guest is pleased |
| `?` | Read the help again |
| `q` | Save, if there's a file, and quit |
| Ctrl-Z | Save, if there's a file, and suspend the game until `fg` |

## Asking why

At the table, `w` explains the first guest who has a ✗, in the try or the forecast that's showing.
Each further `w` takes the next one, and any other key takes the answer away. Asking is free, and a
try is explained as it was played, even if you've changed the plan since.

```text
 Old Wang: at 15:00 Ah-Ma went to the Balcony and ate the fish.
```

The answer is about the first hour that went wrong, and gives the first of these that applies:
1. The guest wasn't seated.
2. The guest is allergic, and a cat was there.
3. The cat was there, but wasn't asleep, or wasn't eating, as they'd asked.
4. The cat was asleep somewhere else.
5. A senior or a sleeping cat already had the spot.
6. The cat passed the spot over. Its tastes stay a secret, so for a try you're told only what could
   be seen where it went. Even if it ate a snack there, a rival or its shyness may be what kept it
   from the guest. If it went to the loft, you're told just that, in the same words whether a
   rival, its shyness or a lack of anything that it likes kept it away.

When a cat in a forecast passes a spot over, you're told where it would go, and each of these that's
true of your guesses, in this order:
- Shyness and rivals aside, it ranks that place above the guest's spot, for a love, as its haunt, or
  by a tie. If it would go to the loft, the guest's spot isn't to its liking, which means that it
  has nothing that the cat loves, and isn't its haunt.
- Its rival is next to the guest's spot.
- It's shy of guests.

## Readings

When you're stuck, the owner can read your notebook. These keys work in the notebook:

| Key | What it does |
|-|-|
| `o` | Offer a reading, and say what it will cost. `y` accepts, and any other key declines |
| `s` | During a reading, write the settled entries into the page that's showing |

A taste is *possible* for a cat if it explains all of that cat's sightings, and has:
- three different loves, at least one of them a snack, and a haunt;
- no rival, or a senior one;
- no love of laps if it's shy. Ah-Ma is neither shy nor fond of laps.

Each cat is judged alone. An entry is possible in a blank if some possible taste has it there. A
blank is *settled* (●) if just one entry is possible, and otherwise *open* (○). During a reading,
each cat's page marks its blanks that way, counts the settled ones, and lists what's possible in the
one that you've selected. An entry of yours that's ruled out gets a ✗. A "-" for a love or the haunt
is just unfilled, but for the rival it means none, and can be ruled out.

```text
 Notebook   Ah-Ma ✗ [Oolong]✗  Taro ✗                            2 of 7 settled
 ● settled: one entry is possible   ○ open: several are   ✗ yours is ruled out
○ Loves best ○ then     ○ then     ● Haunt    ● Rival    ○ Shy      ○ Naps
  cream        -          -         [✗Sofa   ]  ✗-         no         1 hour
  Where it goes when nothing that it loves is to be had.
  Possible: Window
```

A reading costs one star, off the next day that you solve, and lasts until you leave that day. The
day still earns at least one star, or none if you took the owner's plan, and either way the reading
is paid for. Asking isn't a try. Once day 12 is solved, a reading is free, and lasts to the end.

With or without a reading, the ending marks a wrong guess with ? if it was still possible, and with
✗ if it was ruled out or left unfilled.

## What's proved

`stet prove` shows that these hold for every café and every plan. They're about the game's rules,
and the next section has the work around them that's only tested.

- **The cats.** Every cat has one place at each hour, and no two share a spot. They choose, eat and
  sleep by the rules above, and their tastes never change.
- **Plans.** A plan is accepted exactly when it keeps to the stock and the bookings, and has no two
  guests in one cell. The cats find just what it put there, and a wish is granted exactly when it
  came true.
- **Every day can be won.** Each day that's dealt has a plan that grants every wish, and that plan
  can be keyed in.
- **The notebook.** It has every choice that a cat made in a try and nothing else, and the real
  tastes explain it all.
- **Stars.** Until a day is solved, a new plan costs one try, and a repeat costs none. A day earns
  the stars given above, and they're never taken back. A reading is charged to one day at most.
- **Readings.** A reading finds exactly the possible entries, and never rules out a real one.
- **Asking why.** It's free, and a reason is found for exactly the guests who went without. It's the
  first of the six that applies. If a cat passed the spot over, a try adds only what could be seen,
  and a forecast adds exactly the guesses that are in the way.
- **The secret.** Two games that differ only in the real tastes and the owner's plan draw the same
  pages, apart from the ending. If their cats are seen to do the same in a try, they get the same
  notebook and stars.
- **Safety.** No file's contents make loading panic. Until the season is over, `q` quits only after
  a save that succeeded, or once you've answered `y`.

## What's only tested

`stet test --scripts` tries these, with examples and with random play.

- Each key is read from the terminal and does its own job, gives no hint that it shouldn't, and
  doesn't make the game panic.
- The screens show what the rules worked out, in the right words and in full. That includes putting
  each answer to `w` together, and the ending's score.
- The last try doesn't give away how long a cat would have slept on after closing time.
- Dealing a day comes to an end, and the day has its spare supplies and the sun of its weather.
- A season comes back from its file as it was, as do five from earlier releases. A failing disk, a
  second run or a failed start doesn't spoil the file, and Ctrl-Z saves before it suspends.

The café's number decides the tastes, so anyone with this code can work them out.
