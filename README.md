# Where the Cats Settle

A puzzle for the terminal, set in a cat café in Taipei. You fill in a table of spots by hour with
heated cushions, snacks and guests, and then watch the cats choose their seats in order of
seniority. Their tastes are hidden, but every choice goes into your notebook. Write your guesses
there, and it shows what they can't explain, and forecasts your next plan from them. A season has
twelve days, and ends by showing how well you knew your cats.

```text
              11:00      12:00      13:00      14:00      15:00      16:00
  Window   │☼         │          │          │          │          │          │
           │^.^ Ah-Ma │          │^.^ Oolong│^.^ Oolong│          │          │
  Bookcase │          │☼         │          │          │     1    │     1    │
           │          │^.^ Ah-Ma │          │          │          │          │
  Sofa     │ ≈≈≈      │          │☼         │          ┏ ><> Wang♥┓     1    │
           │^.^ Oolong│          │^.^ Ah-Ma │          ┗^o^ Ah-Ma ┛-.- Ah-Ma │
```

## Playing

It needs a UTF-8 terminal of at least 80 by 24.

    stet build              # writes tmp/main
    tmp/main                # a new café, which isn't saved
    tmp/main season.cats    # saves as you play, and carries on if the file is there
    tmp/main --seed 1       # café no. 1, which is the one above

The game opens with its rules, and `?` shows them again. Fewer tries earn more stars, and only a new
plan counts as a try. Opening with one that you've already tried that day is free.

| Key | What it does |
|-|-|
| Arrows, or `h` `j` `k` `l` | Move around the table |
| `c` `f` `m` | Put down or pick up a cushion, a fish or some cream |
| `1` to `4` | Seat a guest, in a cell that shows their number |
| `x`, `X` | Clear the cell, or the whole table |
| Enter | Open the café |
| `w` | Ask why a guest went without, and again for the next one |
| `b` | Read the notebook, and write down guesses |
| Tab | Forecast the plan from your guesses |
| `o` | Ask the owner for a plan that works, for no stars |
| `n` | Go on to the next day, once every guest is pleased |
| `q` | Quit |
| Ctrl-Z | Save, if there's a file, and suspend the game until `fg` |

## Asking why

At the table, `w` explains the first guest who has a ✗, in the try or the forecast that's showing.
Each further `w` takes the next one, and any other key takes the answer away. Asking is free, and a
try is explained as it was played, even if you've changed the plan since.

```text
 Old Wang: at 15:00 Ah-Ma went to the Balcony and ate the fish.
```

The answer is about the first hour that went wrong, and gives the first of these that applies:
1. The guest wasn't seated.
2. The guest is allergic, and a cat was there.
3. The cat was there, but wasn't asleep, or wasn't eating, as they'd asked.
4. The cat was asleep somewhere else.
5. A senior or a sleeping cat already had the spot.
6. The cat passed the spot over. Its tastes stay a secret, so for a try you're told only what could
   be seen where it went. Even if it ate a snack there, a rival or its shyness may be what kept it
   from the guest. If it went to the loft, you're told just that, in the same words whether a
   rival, its shyness or a lack of anything that it likes kept it away.

When a cat in a forecast passes a spot over, you're told where it would go, and each of these that's
true of your guesses:
- Shyness and rivals aside, it ranks that place above the guest's spot, for a love, as its haunt, or
  by a tie. If it would go to the loft, the guest's spot isn't to its liking, which means that it
  has nothing that the cat loves, and isn't its haunt.
- Its rival is next to the guest's spot.
- It's shy of guests.

## Readings

When you're stuck, the owner can read your notebook. These keys work in the notebook:

| Key | What it does |
|-|-|
| `o` | Offer a reading, and say what it will cost. `y` accepts, and any other key declines |
| `s` | During a reading, write the settled entries into the page that's showing |

A taste is *possible* for a cat if it explains all of that cat's sightings, and has:
- three different loves, at least one of them a snack, and a haunt;
- no rival, or a senior one;
- no love of laps if it's shy. Ah-Ma is neither shy nor fond of laps.

Each cat is judged alone. An entry is possible in a blank if some possible taste has it there. A
blank is *settled* (●) if just one entry is possible, and otherwise *open* (○). During a reading,
each cat's page marks its blanks that way, counts the settled ones, and lists what's possible in the
one that you've selected. An entry of yours that's ruled out gets a ✗. A "-" for a love or the haunt
is just unfilled, but for the rival it means none, and can be ruled out.

```text
 Notebook   Ah-Ma ✗ [Oolong]✗  Taro ✗                            2 of 7 settled
 ● settled: one entry is possible   ○ open: several are   ✗ yours is ruled out
○ Loves best ○ then     ○ then     ● Haunt    ● Rival    ○ Shy      ○ Naps
  cream        -          -         [✗Sofa   ]  ✗-         no         1 hour
  Where it goes when nothing that it loves is to be had.
  Possible: Window
```

A reading costs one star, off the next day that you solve, and lasts until you leave that day. The
day still earns at least one star, or none if you took the owner's plan, and either way the reading
is paid for. Asking isn't a try. Once day 12 is solved, a reading is free, and lasts to the end.

With or without a reading, the ending marks a wrong guess with ? if it was still possible, and with
✗ if it was ruled out or left unfilled.

## What's proved

The rules below are proved. Unless a rule says otherwise, three things around them are only tested:
- that each key is read from the terminal, and does its own job and nothing else;
- that the screen shows the results;
- that a saved season comes back as it was, with its tried plans, stars, notebook and reading.

**The cats**
- Every cat has exactly one place at each hour, no two cats share a spot, and nobody moves a
  sleeping cat.
- A cat that's awake only settles by something that it loves, or in its haunt, and never by a guest
  that it's shy of, or next to a rival that was there first. If that leaves nothing, it goes to the
  loft.
- It ranks the spots by its loves in order, then by its haunt, and then by which is higher in the
  table. It misses a spot that it ranks higher only if such a guest or rival keeps it away, or a
  senior or a sleeping cat has it.
- It eats exactly when it's awake by a snack that it loves. It then sleeps there for as long as its
  naps last, and it sleeps at no other time.
- The cats' tastes never change during a season, and every day is played by them.

**Plans**
- A plan is accepted exactly when it keeps to the day's stock, every guest in it has booked and
  keeps to their spots and hours, and no two guests share a cell.
- Putting down a supply changes no cell but the one under the cursor, and seating a guest moves no
  other. An empty cell takes a supply that's in stock, and a guest who isn't seated yet sits down at
  the cursor if their visit fits there.
- Clearing the table empties it, and clearing a cell takes no supply or guest from anywhere else.
  That it empties the cell is only tested, as are picking up and moving.
- At each hour, the cats find in each cell just the supply and the guest that the plan has there.
- A wish is granted exactly when the right cat is in the guest's spot at the right hours, asleep or
  eating if that was asked for. A wish for no cat is granted exactly when none is there.

**Every day can be won**
- Each day has all its guests, and the owner has a plan that's accepted and grants all their wishes.
- Any plan that would be accepted can be keyed in from the table. Keying in the owner's and opening
  the café solves the day.
- No seed makes dealing panic, and no file's contents make loading it panic. That a deal comes to an
  end is only tested, since it draws cells at random until it has enough.

**The notebook**
- Each try adds only what happened in it, with the right day, hour, scene, choice, meal and nap.
- Every choice that a cat has made is there, once, or twice if the second time showed the nap's
  length. Nothing is rubbed out.
- The real tastes explain every sighting. A guess explains one exactly when a cat with that taste
  would have done the same.
- A cat's page has all its sightings, the unexplained ones first. The count of those, and the "Taken
  when free" counts, are exact.

**Stars**
- Until the day is solved, each new plan that you open with costs exactly one try. A plan with the
  same supply and guest in every cell as one that you've tried that day plays out as before, and
  changes nothing. Each day starts with no plan tried.
- The day is solved when a plan that you open with grants every wish. That earns three stars within
  two tries, two within four and otherwise one, or none if the owner was asked. If a star is owed
  for a reading, three become two, and two become one.
- Stars are never taken back, and no day is skipped or scored twice.

**Readings**
- A reading finds exactly the tastes that are possible by the rules above, and so exactly the
  possible entries for each blank. It calls a blank settled exactly when there's one.
- Every cat is dealt a taste that keeps to those rules. A reading never rules out any part of it,
  and an entry that it calls settled is the real one.
- Filling in a page writes its settled entries, and leaves its open blanks and the other cats
  alone. Outside a reading it changes no guess.
- A reading starts only at a `y` to its offer. Taking one changes no try, star or guess, and taking
  another while it lasts changes nothing.
- The next day to be solved pays for it, and nothing is owed after that. It lasts until you leave
  that day, and is free exactly when day 12 is solved already.

**Asking why**
- A reason is found for exactly the guests whose wishes weren't granted, in the order of their
  numbers.
- The reason is the first of the six above that applies, and is true of the first hour that went
  wrong: the cats that it names were where it says, and doing what it says.
- If a cat in a try passes over a free spot, no cause is given, true or false. Besides where it
  went, you're told only what that place had or what it ate there, and for the loft, nothing. If
  it's said to have eaten a snack, it did, the place had nothing else, and the guest's spot didn't
  have that snack. It may still have liked the guest's spot better, and been kept away.
- If a cat in a forecast passes over a free spot, the reasons are exactly those above that are true
  of your guesses about it, and there's always one. If only its shyness or its rival is named, then
  without them it would take the guest's spot, unless that opens up another that it likes better.
  If more is named, it would stay away even without them.
- `w` changes no plan, try, star or guess.
- Putting the answer together is only tested: that it's about the try or forecast that's showing,
  that each guest gets their own reason, and its wording.

**The secret**
- The real tastes are given out only once all twelve days are solved.
- A season starts with an empty table and a blank notebook. A try, the owner's plan and a new day
  change none of your guesses.
- Two games that differ only in the real tastes and the owner's plan give the same forecast, refuse
  the same plans for the same reasons, and draw the same screens, apart from the ending. That's
  proved of the 80 by 24 page, with or without a reading or an answer to `w`. Placing it in the
  terminal, and the pace of a try, are only tested.
- If the cats of two such games are seen to do the same in a try, both games get the same notebook
  and the same stars.
- During play, only Enter opens the café, only a `y` to the offer gets the owner's plan, and only
  `n` starts the next day. Those three are meant to tell you something about the cats, since even a
  day's wishes are drawn from what the real cats do.
- Two things here are only tested: that no other key gives a hint of the real tastes, and that the
  last try doesn't show how long a cat would have slept on after closing time.
- The café's number decides the tastes, so anyone with this code can work them out. The limits in
  package.stet keep the screens from dealing them again.

**Starting and quitting**
- The season is saved only once play has begun. Before that, the game checks that it could save.
  That this check leaves every file as it was is only tested.
- Until the season is over, `q` quits only straight after a save that succeeded, or once you've
  answered "Quit?" with `y`.

## What's only tested

- Where the sun falls in each weather, and which of the possible tastes are dealt.
- That a day has its spare supplies, and, for one café, that its days need supplies.
- That the screens show what the proofs are about. The tests read a season's tables and notebook
  back from the screen, cell by cell. They also check that the screens fit 80 by 24, and that the
  notebook's counts and the number of tries are shown in full at every length that they can reach.
- That the notebook's newest sightings come first, the telling of a day, and the ending's score.
- That a page shows what the reading says and marks the guesses that it rules out, that any other
  key declines the offer, what the offer and the table say about the price, and the ending's three
  kinds of blank.
- That the line under the guests agrees with their marks, even on a solved day, and that the help
  promises no more shy cats or rivals than 1,000 cafés have.
- That `w` goes round the guests, that another key takes its answer away, what it says a place had,
  and that the longest answers fit, even while saving fails.
- That the words of an answer about a try say only what could be seen, which is tried with random
  plans, tastes and guesses.
- Saving: that a season reads back as it was, that a failing disk or a second run doesn't spoil it,
  that every screen reports a failing save, and that five seasons from earlier releases open with
  the same tries, stars and notebooks.
- That Ctrl-Z saves every move before it suspends the game, on every screen, and suspends it even if
  that fails.
- That a FILE that isn't an ordinary file, or a link to one, is refused at once.
- That the game stands still while the terminal is too small.
- That nothing panics in the rest of the interface, which is tried with random keys.
