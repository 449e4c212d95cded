# Where the Cats Settle

A puzzle for the terminal, set in a cat café in Taipei. You fill in a table of spots by hour with
heated cushions, snacks and guests, and then watch the cats choose their seats in order of
seniority. Their tastes are hidden, but every choice goes into your notebook. Write your guesses
there, and it shows what they can't explain, and forecasts your next plan from them. A season has
twelve days, and ends by showing how well you knew your cats.

```text
              11:00      12:00      13:00      14:00      15:00      16:00
  Window   │☼         │          │          │          │          │          │
           │^.^ Ah-Ma │          │^.^ Oolong│^.^ Oolong│          │          │
  Bookcase │          │☼         │          │          │     1    │     1    │
           │          │^.^ Ah-Ma │          │          │          │          │
  Sofa     │ ≈≈≈      │          │☼         │          ┏ ><> Wang♥┓     1    │
           │^.^ Oolong│          │^.^ Ah-Ma │          ┗^o^ Ah-Ma ┛-.- Ah-Ma │
```

## Playing

It needs a UTF-8 terminal of at least 80 by 24.

    stet build              # writes tmp/main
    tmp/main                # a new café, which isn't saved
    tmp/main season.cats    # saves as you play, and carries on if the file is there
    tmp/main --seed 1       # café no. 1, which is the one above

The game opens with its rules, and `?` shows them again.

| Key | What it does |
|-|-|
| Arrows, or `h` `j` `k` `l` | Move around the table |
| `c` `f` `m` | Put down or pick up a cushion, a fish or some cream |
| `1` to `4` | Seat a guest, in a cell that shows their number |
| `x`, `X` | Clear the cell, or the whole table |
| Enter | Open the café |
| `b` | Read the notebook, and write down guesses |
| Tab | Forecast the plan from your guesses |
| `o` | Ask the owner for a plan that works, for no stars |
| `n` | Go on to the next day, once every guest is pleased |
| `q` | Quit |

## What's proved

- Every cat has exactly one place at each hour, no two cats share a spot, and nobody moves a
  sleeping cat.
- A cat that's awake never settles in a spot that has no appeal for it, by a guest that it's shy of,
  or next to a rival that was there first. If that leaves nothing, it goes to the loft.
- It misses a safe spot with more appeal only if a senior or a sleeping cat has it.
- The cats' tastes never change during a season, and every day is played by them.
- The real tastes explain every sighting in the notebook.

**Checked as each day is dealt:** that all its requests can be met with its supplies. It's proved
that no day reaches the player without passing that check, and that the owner's plan passes it.

**Only tested:** how a spot's appeal is scored, ties, meals and the length of naps (all against a
plain version of the rules), the judging of wishes and of plans, which that check relies on, that
dealing a day always succeeds, that the notebook leaves nothing out, the stars, the screens and
saving. The screens' tests include that they fit 80 by 24, and that the notebook's counts and the
number of tries are shown in full at every length that they can reach.
